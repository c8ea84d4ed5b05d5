// What makes one wall worse than another. Nothing else counts.
import ./survey { Survey }
import ./wall { Wall }

// These compare field by field, so the worst kind comes first.
pub data Faults { cuts_and_flags: Int, misfits: Int, broken_bays: Int }
pub Faults is Ordered

pub fn faults(wall: Wall) -> Faults {
  survey = Survey(wall)
  Faults {
    cuts_and_flags: survey.tally.awkward + survey.straight_joints.size,
    misfits: survey.misfits().size,
    broken_bays: survey.broken_bays().size,
  }
}
