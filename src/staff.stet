// The people who work for the company, and their jobs.
import json { Json }

pub type Job = site_manager | veterinarian | planner
pub Job is Json

// Someone whom the administrator has given a job. Each person has one job at a time.
pub data Person { name: Text, job: Job }
