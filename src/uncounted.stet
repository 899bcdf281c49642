// Finds the records of a sown field that are dated after the sowing. They don't count against it,
// but a mistyped year can put one there that should.
import time { Date }
import ./check { Farm, Sowing, Treatment }
import ./fields { Change }

pub data Uncounted { treatments: List<Treatment>, next_change: Change? }

// Whether the sown field changes after the sowing, and before this day.
spec fn changes_before(farm: Farm, sowing: Sowing, day: Date) -> Bool {
  any change in farm.changes {
    change.from.has(sowing.field) and sowing.date < change.date < day
  }
}

// These are the field's later records that no change comes before, in the order of their rows.
pub spec fn Uncounted.is_exact(self, farm: Farm, sowing: Sowing) -> Bool {
  has_next_change = match @next_change {
    some(next) => farm.changes.has(next)
      and next.from.has(sowing.field)
      and next.date > sowing.date
      and not changes_before(farm, sowing, next.date)
    none => every change in farm.changes {
      if change.from.has(sowing.field) { change.date <= sowing.date }
    }
  }

  has_next_change
    and @treatments == farm.treatments.filter(treatment => {
      treatment.field == sowing.field
        and treatment.date > sowing.date
        and not changes_before(farm, sowing, treatment.date)
    })
}

pub fn Uncounted.new(farm: Farm, sowing: Sowing) -> Uncounted {
  claim result.is_exact(farm, sowing)

  later_changes =
    farm.changes.filter(change => change.date > sowing.date and change.from.has(sowing.field))
  next_change = copy later_changes.min_by(change => change.date)

  // After the day of a change, the name means other ground.
  treatments = farm.treatments.filter(treatment => {
    treatment.date > sowing.date
      and treatment.field == sowing.field
      and (next_change is not some(change) or treatment.date <= change.date)
  })

  Uncounted { treatments, next_change }
}
