// Signatures, and the approval that the last of them gives.
import time
import server/saved_state { Tx }
import ./assessment { Assessment }
import ./staff { Job }
import ./state { State }
import ./transfers { Signature, Signatures, Transfer }

pub type Refusal = already_signed | blocked(Assessment)

// Adds the caller's signature to a proposed transfer, and approves it if that was the last. Every
// signature is checked against the farm as it is now, since it may have changed since the others.
pub fn sign(state: State, tx: Tx, id: Str, edit transfer: Transfer, job: Job) -> Refusal? {
  var signatures = standing_signatures(state, transfer)
  if signatures.of(job) is some(earlier) and earlier.by != tx.user_id { return :already_signed }

  found = assessment.assess(state, id, transfer, time.date(tx.now))
  if found.against(transfer) is some(binding) { return :blocked(binding) }

  signatures.set(job, Signature { by: tx.user_id, at: tx.now })
  transfer.signatures = signatures
  if transfer.is_emergency() { transfer.waived = found }
  if transfer.is_emergency() or signatures.is_complete() { transfer.stage = :approved }
  proof assessment.projects_alike(state, id, old transfer, transfer, time.date(tx.now))
  none
}

// Leaves out anyone who no longer has the job that they signed for. Nobody has two jobs at once, so
// those who remain are different people.
fn standing_signatures(state: State, transfer: Transfer) -> Signatures {
  Signatures {
    veterinarian: if_standing(state, transfer, :veterinarian),
    planner: if_standing(state, transfer, :planner),
    receiving_manager: if_standing(state, transfer, :site_manager),
  }
}

fn if_standing(state: State, transfer: Transfer, job: Job) -> Signature? {
  signature = try transfer.signatures.of(job)
  person = try state.staff.get(signature.by)
  if person.job == job and transfer.can_be_signed_by(person) { signature } else { none }
}
