import random
import time { Date }
import ./days { Days }
import ./records { MilestoneTerms }

test "a schedule owes what its milestones do one by one, whatever ties they have" (seed: u32) {
  var rng = random.new(seed)
  connected = List.filled_by(rng.below(12), _ => Days.between(rng.below(6), rng.below(12)))
  coverage = Coverage.of(List.filled_by(connected.size, village => village), connected)
  milestones = List.filled_by(rng.below(30), n => {
    needed = 1 + rng.below(8)
    terms = MilestoneTerms {
      id: "M{n}",
      district: "D",
      target: :villages(needed),
      due: Date.from_day_number(rng.below(8) - 1),
      amount: 100,
      late_amount: Rupees(rng.below(101)),
    }

    Milestone { terms, district: 0, needed, paid: Rupees(rng.below(150)) }
  })

  expect Schedule.of(milestones).clawback_with(coverage)
    == milestones.sum(each => each.clawback_with(coverage))
}
