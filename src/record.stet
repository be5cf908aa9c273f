// What a run's sheets cut, saved with them so that a later run can keep those liners. Lengths are
// in micrometres.
import json { Json }
import ./job { Job }
import ./plan { Plan, Pocket }

pub data Record { job: Job, pockets: List<Pocket>, last_number: Int }
pub Record is Json { is_saved = true }

pub fn write(job: Job, plan: Plan) -> Text {
  claim json.spells(result, Record { job, pockets: plan.pockets, last_number: plan.last_number })

  json.encode(Record { job, pockets: plan.pockets, last_number: plan.last_number })
}
