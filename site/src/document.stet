// What's saved. A plan is worked out from this alone, so the same document always has the same
// plan.
import json { Json }
import ./rules/fleet { Fleet }
import ./rules/plan { Moves }

// `last_moves` is the plan from before the latest change, which the next one stays close to.
pub data Document { fleet: Fleet, last_moves: Moves = Map(), is_example: Bool = false }
pub Document is Json
