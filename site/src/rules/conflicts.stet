// What a fleet can't be changed to, once a rollout has begun.
import ./fleet { Fleet, Refusal }
import ./progress { Progress }

// Why this fleet can't be the one in which that progress was made, if it can't.
pub fn conflict_between(fleet: Fleet, progress: Progress) -> Refusal? {
  if progress.spent() > fleet.policy.budget {
    return :below_spent(progress.spent(), fleet.policy.currency)
  }

  if progress.bought.any(laptop => not fleet.models.has(laptop.model)) { return :model_bought }
  none
}
