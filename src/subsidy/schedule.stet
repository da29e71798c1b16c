// A district's milestones, arranged so that their total clawback can be looked up without retesting
// each one. A district that's paid for each village has thousands, and every repair needs that
// total.
import ./coverage { Coverage }
import ./days { Day }
import ./milestones { Milestone }
import ./money { Rupees }

// There's a ladder for each of the `due_dates`.
pub type Schedule {
  pub readonly milestones: ProofOnly<List<Milestone>>,
  due_dates: List<Day>,
  ladders: List<Ladder>,
}
  claim @due_dates.size == @ladders.size
  claim every at, ladder in @ladders { are_due_on(ladder.milestones, @due_dates[at]) }
  claim every coverage: Coverage {
    @ladders.sum(ladder => owed_on(ladder.milestones, coverage)) == owed_on(@milestones, coverage)
  }

pub spec fn owed_on(milestones: [Milestone], coverage: Coverage) -> Int {
  milestones.sum(each => each.owed_with(coverage))
}

spec fn are_due_on(milestones: [Milestone], day: Int) -> Bool {
  every each in milestones { each.terms.due.day_number() == day }
}

pub fn Schedule.of(milestones: [Milestone]) -> Schedule {
  claim result.milestones == milestones

  by_due_date = milestones.group_by(each => each.terms.due.day_number())
  groups = by_due_date.values()
  var ladders = List<Ladder>()
  for at, group in groups {
    invariant ladders.size == at

    ladders.push(Ladder.of(group))
  }

  prove every coverage: Coverage {
    ladders.sum(ladder => owed_on(ladder.milestones, coverage)) == owed_on(milestones, coverage)
  } by {
    sum_by_groups(
      milestones,
      each => each.terms.due.day_number(),
      by_due_date,
      each => each.owed_with(coverage),
    )
    prove every at, group in groups {
      owed_on(ladders[at].milestones, coverage) == owed_on(group, coverage)
    }
  }

  Schedule { milestones: proof_only(milestones), due_dates: by_due_date.keys(), ladders }
}

pub fn Schedule.clawback_with(self, coverage: Coverage) -> Rupees {
  claim result.units == owed_on(@milestones, coverage)

  peaks = coverage.peaks()
  ever = peaks.ever()

  // This is a pass of its own for speed. In the loop, each ladder would wait for its date's search.
  by_due = @due_dates.map(due => peaks.through(due))
  var total = Rupees(0)
  for at, ladder in @ladders {
    invariant total.units == @ladders[..at].sum(done => owed_on(done.milestones, coverage))

    total += ladder.clawback(by_due[at], ever)
    proof peaks_decide(ladder.milestones, coverage, @due_dates[at], by_due[at], ever)
  }

  total
}

// Milestones from the lowest target up. `totals[n]` is for the first n of them. It keeps just their
// `targets`, since a search of whole milestones spends most of its time waiting for memory.
type Ladder { milestones: ProofOnly<List<Milestone>>, targets: List<Int>, totals: List<Clawbacks> }
  claim @targets == @milestones.map(each => Int(each.needed))
  claim every later in 0..@milestones.size {
    every earlier in 0..later { @milestones[earlier].needed <= @milestones[later].needed }
  }
  claim @totals.size == @milestones.size + 1
  claim every count, total in @totals { total.are_for(@milestones[..count]) }

// What's owed on some milestones if they all have the same outcome.
data Clawbacks { on_time: Rupees = 0, late: Rupees = 0, not_reached: Rupees = 0 }

fn Ladder.of(group: [Milestone]) -> Ladder {
  claim is_permutation(result.milestones, group)

  milestones = group.sorted_by(each => each.needed)
  var totals: List<Clawbacks> = [Clawbacks {}]
  for at, each in milestones {
    invariant totals.size == at + 1

    totals.push(Clawbacks {
      on_time: totals[at].on_time + each.clawback(:on_time),
      late: totals[at].late + each.clawback(:late),
      not_reached: totals[at].not_reached + each.clawback(:not_reached),
    })
  }

  targets = milestones.map(each => Int(each.needed))
  Ladder { milestones: proof_only(milestones), targets, totals }
}

// The counts are the most villages that were connected at once.
fn Ladder.clawback(self, by_due: Int, ever: Int) -> Rupees {
  proved require by_due <= ever
  claim result.units == @milestones.sum(each => owed_at(each, by_due, ever))

  in_time = @targets.partition_point(needed => needed <= by_due)
  reached = @targets.partition_point(needed => needed <= ever)
  proof three_outcomes(@milestones, in_time, reached, by_due, ever)
  @totals[in_time].on_time
    + (@totals[reached].late - @totals[in_time].late)
    + (@totals[@targets.size].not_reached - @totals[reached].not_reached)
}

// The rest is the proof.

spec fn owed_on_time(milestone: Milestone) -> Int {
  max(milestone.paid.units - milestone.terms.amount.units, 0)
}

spec fn owed_late(milestone: Milestone) -> Int {
  max(milestone.paid.units - milestone.terms.late_amount.units, 0)
}

spec fn owed_at(milestone: Milestone, by_due: Int, ever: Int) -> Int {
  if milestone.needed <= by_due { return owed_on_time(milestone) }
  if milestone.needed <= ever { owed_late(milestone) } else { milestone.paid.units }
}

spec fn Clawbacks.are_for(self, milestones: [Milestone]) -> Bool {
  @on_time.units == milestones.sum(each => owed_on_time(each))
    and @late.units == milestones.sum(each => owed_late(each))
    and @not_reached.units == milestones.sum(each => each.paid.units)
}

proof fn three_outcomes(
  milestones: [Milestone],
  in_time: Int,
  reached: Int,
  by_due: Int,
  ever: Int,
) {
  require 0 <= in_time <= reached <= milestones.size
  require every at, each in milestones {
    (each.needed <= by_due) == (at < in_time) and (each.needed <= ever) == (at < reached)
  }

  claim milestones.sum(each => owed_at(each, by_due, ever))
    == milestones[..in_time].sum(each => owed_on_time(each))
      + milestones[..reached].sum(each => owed_late(each))
      - milestones[..in_time].sum(each => owed_late(each))
      + milestones.sum(each => each.paid.units)
      - milestones[..reached].sum(each => each.paid.units)

  if milestones.size > 0 {
    last = milestones.size - 1
    three_outcomes(milestones[..last], min(in_time, last), min(reached, last), by_due, ever)
  }
}

proof fn peaks_decide(
  milestones: [Milestone],
  coverage: Coverage,
  due: Int,
  by_due: Int,
  ever: Int,
) {
  require are_due_on(milestones, due)
  require coverage.has_peak_through(due, by_due) and coverage.has_peak(ever)
  claim milestones.sum(each => owed_at(each, by_due, ever)) == owed_on(milestones, coverage)
}
