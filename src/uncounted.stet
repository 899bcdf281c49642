// Finds the records of a sown field that are dated after the sowing. They don't count against it,
// but a mistyped year can put one there that should.
import ./check { Farm, Sowing, Treatment }
import ./fields { Change }

pub data Uncounted { treatments: List<Treatment>, next_change: Change? }

pub fn Uncounted.new(farm: Farm, sowing: Sowing) -> Uncounted {
  later_changes =
    farm.changes.filter(change => change.date > sowing.date and change.from.has(sowing.field))
  next_change = copy later_changes.min_by(change => change.date)

  // After the day of a change, the name means other ground.
  treatments = farm.treatments.filter(treatment => {
    treatment.date > sowing.date
      and treatment.field == sowing.field
      and (next_change is not some(change) or treatment.date <= change.date)
  })

  Uncounted { treatments, next_change }
}
