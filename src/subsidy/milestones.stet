// Retests each district's targets, and works out what's owed on each milestone.
import time { Date }
import ./coverage { Coverage }
import ./money { Amount }
import ./network { Network }
import ./problems { Problem, refuse_repeats }
import ./records { MilestonePayment, MilestoneTerms, Percent, VillageCount }

// `paid` is the total of its payments, and `needed` is its target as a number of villages.
pub data Milestone { terms: MilestoneTerms, district: Size, needed: VillageCount, paid: Amount = 0 }

pub type Outcome = on_time | late | not_reached

pub fn milestones_of(
  all_terms: [MilestoneTerms],
  payments: [MilestonePayment],
  network: Network,
  as_of: Date,
) -> List<Milestone> {
  refuse_repeats("milestone", all_terms.map(terms => terms.id[..]))
  var by_id = Map<Text, Milestone>()
  for terms in all_terms { by_id[terms.id] = milestone_of(terms, network) }
  for payment in payments {
    edit milestone = by_id.get(payment.milestone)
      else fail Problem.unknown("payment {payment.id}", "milestone", payment.milestone)
    if payment.paid_on <= as_of { milestone.paid += payment.amount }
  }

  by_id.values()
}

// A target that no network could meet is a mistake in the records, and not the builder's failure.
fn milestone_of(terms: MilestoneTerms, network: Network) -> Milestone {
  district = network.district_called(terms.district)
    else fail Problem.unknown("milestone {terms.id}", "district", terms.district)
  village_count = network.districts[district].villages.size
  needed = match terms.target {
    :villages(count) => count
    :percent(percent) => share_of(village_count, percent)
  }

  if not 1 <= needed <= village_count { fail Problem.too_few_villages(terms.id, village_count) }
  Milestone { terms, district, needed }
}

// The fewest villages that make up the percentage, whose units are hundredths of a percent.
fn share_of(village_count: Size, percent: Percent) -> Int {
  claim (result - 1) * 10_000 < village_count * percent.units <= result * 10_000

  (village_count * percent.units).ceil_div(10_000)
}

pub fn Milestone.reached(self, coverage: Coverage) -> Date? {
  coverage.first_day_with(@needed).map(day => Date.from_day_number(day))
}

pub fn Milestone.outcome(self, coverage: Coverage) -> Outcome {
  claim (result is :on_time) == any day: Int {
    day <= @terms.due.day_number() and coverage.count_on(day) >= @needed
  }

  claim (result is :not_reached) == every day: Int { coverage.count_on(day) < @needed }

  day = coverage.first_day_with(@needed) else return :not_reached
  if day <= @terms.due.day_number() { :on_time } else { :late }
}

pub fn Milestone.earned(self, outcome: Outcome) -> Amount {
  match outcome {
    :on_time => @terms.amount
    :late => @terms.late_amount
    :not_reached => 0
  }
}

// This depends on the outcome alone, and not on how many faults led to it.
pub fn Milestone.clawback(self, outcome: Outcome) -> Amount {
  claim result <= @paid
  claim if outcome is :on_time { @paid - result == min(@paid, @terms.amount) }
  claim if outcome is :late { @paid - result == min(@paid, @terms.late_amount) }
  claim if outcome is :on_time and @paid <= @terms.amount { result == 0 }
  claim if outcome is not :on_time { @paid - result <= @terms.late_amount }
  claim if outcome is :not_reached { result == @paid }

  max(@paid - @earned(outcome), 0)
}

// Connecting more villages, or connecting them sooner, never makes a builder owe more.
pub proof fn coverage_never_costs(milestone: Milestone, before: Coverage, after: Coverage) {
  require every day: Int { before.count_on(day) <= after.count_on(day) }
  claim milestone.clawback(milestone.outcome(after))
    <= milestone.clawback(milestone.outcome(before))
}
