// The people who work for the company, and their jobs.
import json { Json }
import ./farm { PlaceId }

pub type Job = site_manager | veterinarian | planner
pub Job is Json

// Someone whom the administrator has given a job. Each person has one job at a time, and only a
// site manager has sites.
pub data Person { name: Text, job: Job, sites: List<PlaceId> = [] }

pub fn Person.manages(self, site: Str) -> Bool {
  @job is :site_manager and @sites.any(managed => managed == site)
}
