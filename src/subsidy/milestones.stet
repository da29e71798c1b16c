// Retests each district's targets, and works out what's owed on each milestone.
import time { Date }
import ./coverage { Coverage, Peaks }
import ./money { Amount, Rupees }
import ./network { Network }
import ./problems { Problem, refuse_reused_ids }
import ./promises
import ./records { Case, MilestoneTerms, Percent, VillageCount }
import ./report { MilestoneResult }
import ./rules { View }
import ./timeline { count_as_in }

// `paid` is the total of its payments, and `needed` is its target as a number of villages.
pub data Milestone { terms: MilestoneTerms, district: Size, needed: VillageCount, paid: Amount = 0 }

pub type Outcome = on_time | late | not_reached

pub fn milestones_of(case: Case, network: Network) -> List<Milestone> {
  proved require network.has_districts(case.map.districts)
  claim if succeeds { are_milestones_of(result, case) }
  claim if succeeds {
    result.sum(each => each.paid.units)
      == rules.paid_for_milestones(case.payments.milestones, case.as_of)
  }

  refuse_reused_ids("milestone", case.terms.milestones.map(terms => terms.id[..]))
  var by_id = Map<Text, Milestone>()
  for at, terms in case.terms.milestones {
    invariant by_id.size == at and every n, done in case.terms.milestones[..at] {
      by_id.entry_list()[n].key == done.id
        and by_id.entry_list()[n].value.is_of(done, case)
        and by_id.entry_list()[n].value.paid == 0
    }

    by_id[terms.id] = milestone_of(terms, network, proof_only(case))
  }

  for at, payment in case.payments.milestones {
    invariant by_id.values().sum(each => each.paid.units)
      == rules.paid_for_milestones(case.payments.milestones[..at], case.as_of)

    invariant by_id.size == case.terms.milestones.size and every n, terms in case.terms.milestones {
      by_id.entry_list()[n].key == terms.id
        and by_id.entry_list()[n].value.is_of(terms, case)
        and by_id.entry_list()[n].value.paid.units
          == rules.paid_for(case.payments.milestones[..at], case.as_of, terms.id)
    }

    edit milestone = by_id.get(payment.milestone)
      else fail Problem.unknown("payment {payment.id}", "milestone", payment.milestone)
    if payment.paid_on <= case.as_of { milestone.paid += payment.amount }
  }

  by_id.values()
}

pub spec fn are_milestones_of(milestones: [Milestone], case: Case) -> Bool {
  milestones.size == case.terms.milestones.size and every at, terms in case.terms.milestones {
    milestones[at].is_of(terms, case)
      and milestones[at].paid.units
        == rules.paid_for(case.payments.milestones, case.as_of, terms.id)
  }
}

pub spec fn Milestone.is_of(self, terms: MilestoneTerms, case: Case) -> Bool {
  @terms == terms
    and @district < case.map.districts.size
    and (every at, district in case.map.districts {
      (district.name == terms.district) == (at == @district)
    })
    and rules.is_enough(@needed, terms.target, case.map.districts[@district])
    and not rules.is_enough(@needed - 1, terms.target, case.map.districts[@district])
}

// A target that no network could meet is a mistake in the records, and not the builder's failure.
fn milestone_of(terms: MilestoneTerms, network: Network, case: ProofOnly<Case>) -> Milestone {
  proved require network.has_districts(case.map.districts)
  claim if succeeds { result.is_of(terms, case) and result.paid == 0 }

  district = network.district_called(terms.district)
    else fail Problem.unknown("milestone {terms.id}", "district", terms.district)
  village_count = network.districts[district].villages.size
  needed = match terms.target {
    :villages(count) => count
    :percent(percent) => villages_for(village_count, percent)
  }

  if not 1 <= needed <= village_count { fail Problem.too_few_villages(terms.id, village_count) }
  Milestone { terms, district, needed }
}

// The fewest villages that make up the percentage, whose units are hundredths of a percent.
fn villages_for(village_count: Size, percent: Percent) -> Int {
  claim (result - 1) * 10_000 < village_count * percent.units <= result * 10_000

  (village_count * percent.units).ceil_div(10_000)
}

pub fn milestone_results(
  milestones: [Milestone],
  on_paper: [Coverage],
  credited: [Coverage],
  case: ProofOnly<Case>,
) -> List<MilestoneResult> {
  proved require are_milestones_of(milestones, case)
  proved require count_as_in(on_paper, :on_paper, case)
    and count_as_in(credited, :for_milestones, case)
  claim promises.are_milestones_right(result, case)
  claim result.sum(each => each.clawback.units) == rules.total_clawback(case, :for_milestones)
  claim result.sum(each => each.paid.units) == milestones.sum(each => each.paid.units)
  claim every each in result { 0 <= each.clawback <= each.paid }

  peaks = credited.map(each => each.peaks())
  milestones.map(each => retest(each, on_paper, credited, peaks[each.district], case))
}

fn retest(
  milestone: Milestone,
  on_paper: [Coverage],
  credited: [Coverage],
  peaks: Peaks,
  case: ProofOnly<Case>,
) -> MilestoneResult {
  proved require milestone.is_of(milestone.terms, case)
  proved require milestone.paid.units
    == rules.paid_for(case.payments.milestones, case.as_of, milestone.terms.id)
  proved require count_as_in(on_paper, :on_paper, case)
    and count_as_in(credited, :for_milestones, case)
  proved require identical(peaks.coverage, credited[milestone.district])
  claim promises.is_milestone_right(result, milestone.terms, case)
  claim 0 <= result.clawback <= result.paid

  coverage = credited[milestone.district]
  outcome = milestone.outcome(coverage)
  MilestoneResult {
    id: milestone.terms.id,
    district: milestone.terms.district,
    due: milestone.terms.due,
    villages_needed: milestone.needed,
    connected_by_due: peaks.through(milestone.terms.due.day_number()),
    originally_reached: milestone.reached(on_paper[milestone.district]),
    reached: milestone.reached(coverage),
    outcome,
    paid: milestone.paid,
    earned: milestone.earned(outcome),
    clawback: milestone.clawback(outcome),
  }
}

pub fn Milestone.reached(self, coverage: Coverage) -> Date? {
  claim if result is some(first) { coverage.count_on(first.day_number()) >= @needed }
  claim every day: Int {
    if coverage.count_on(day) >= @needed { result is some(first) and first.day_number() <= day }
  }

  coverage.first_day_with(@needed).map(day => Date.from_day_number(day))
}

pub fn Milestone.outcome(self, coverage: Coverage) -> Outcome {
  claim (result is :on_time) == any day: Int {
    day <= @terms.due.day_number() and coverage.count_on(day) >= @needed
  }

  claim (result is :not_reached) == every day: Int { coverage.count_on(day) < @needed }

  day = coverage.first_day_with(@needed) else return :not_reached
  if day <= @terms.due.day_number() { :on_time } else { :late }
}

pub fn Milestone.earned(self, outcome: Outcome) -> Amount {
  match outcome {
    :on_time => @terms.amount
    :late => @terms.late_amount
    :not_reached => 0
  }
}

// This depends on the outcome alone, and not on how many faults led to it.
pub fn Milestone.clawback(self, outcome: Outcome) -> Amount {
  claim result <= @paid
  claim if outcome is :on_time { @paid - result == min(@paid, @terms.amount) }
  claim if outcome is :late { @paid - result == min(@paid, @terms.late_amount) }
  claim if outcome is :on_time and @paid <= @terms.amount { result == 0 }
  claim if outcome is not :on_time { @paid - result <= @terms.late_amount }
  claim if outcome is :not_reached { result == @paid }

  max(@paid - @earned(outcome), 0)
}

// What's owed on a milestone whose district has this coverage.
pub fn Milestone.clawback_with(self, coverage: Coverage) -> Amount {
  claim result.units == @owed_with(coverage)

  @clawback(@outcome(coverage))
}

pub fn total_clawback(milestones: [Milestone], by_district: [Coverage]) -> Rupees {
  claim result.units == total_owed_with(milestones, by_district)

  milestones.sum(each => each.clawback_with(by_district[each.district]))
}

pub spec fn Milestone.owed_with(self, coverage: Coverage) -> Int {
  opaque
  if any day: Int {
    day <= @terms.due.day_number() and coverage.count_on(day) >= @needed
  } {
    max(@paid.units - @terms.amount.units, 0)
  } else if any day: Int { coverage.count_on(day) >= @needed } {
    max(@paid.units - @terms.late_amount.units, 0)
  } else {
    @paid.units
  }
}

pub spec fn total_owed_with(milestones: [Milestone], by_district: [Coverage]) -> Int {
  milestones.sum(each => if by_district.get(each.district) is some(coverage) {
    each.owed_with(coverage)
  } else {
    0
  })
}

pub proof fn clawbacks_agree(
  milestones: [Milestone],
  coverage: [Coverage],
  view: View,
  case: Case,
) {
  require are_milestones_of(milestones, case) and count_as_in(coverage, view, case)
  claim total_owed_with(milestones, coverage) == rules.total_clawback(case, view)
  claim every at, each in milestones {
    each.owed_with(coverage[each.district]) == rules.clawback(case, view, case.terms.milestones[at])
  }
}
