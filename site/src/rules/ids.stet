// Each kind of record has its own kind of id, so that one can't be used for another.

pub type PersonId = distinct Int
pub type LaptopId = distinct Int
pub type RoleId = distinct Int
pub type ModelId = distinct Int

pub fn unused_number(taken: [Int]) -> Int { (taken.max() else 0) + 1 }
