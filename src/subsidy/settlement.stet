// Harms that must never come of keeping accounts. Like those in fairness.stet, they're stated of
// whole reports.
import ./audit { recalculate }
import ./promises
import ./records { Case, District, Transfer }
import ./report { Account, Share }
import ./rules { View, is_connected, is_met, transferred, works }
import ./upkeep { no_payment_owes_more_than_it_paid }

pub proof fn nobody_is_asked_for_more_than_they_were_paid(case: Case) {
  claim if recalculate(case) returns report and report.accounts is some(accounts) {
    every each in accounts.builders { 0 <= each.to_recover <= each.owed <= each.paid }
  }

  if recalculate(case) returns report and report.accounts is some(accounts) {
    prove every each in accounts.builders { 0 <= each.to_recover <= each.owed <= each.paid } by {
      owes_at_most_what_was_paid(each, report.repairs.map(repair => repair.repair), case)
    }
  }
}

// Once the officers enter what the report asked for, nothing more is demanded or refunded. Unless a
// refund is dated later, those entries overdraw no account.
pub proof fn what_is_asked_for_settles_every_account(case: Case, later: Case) {
  require differ_only_in_accounts(case, later) and later.map == case.map
  claim if recalculate(case) returns report
      and report.accounts is some(accounts)
      and are_entered(accounts.builders, case, later)
      and recalculate(later) returns after {
    after.accounts is some(settled)
      and every each in settled.builders { each.to_recover == 0 and each.to_refund == 0 }
  }

  claim if recalculate(case) returns report
      and report.accounts is some(accounts)
      and are_entered(accounts.builders, case, later)
      and every each in case.payments.refunds { each.paid_on <= case.as_of } {
    every each in accounts.builders {
      every day: Int { not rules.is_overdrawn(later.payments, each.name, day) }
    }
  }

  if recalculate(case) returns report
      and report.accounts is some(accounts)
      and are_entered(accounts.builders, case, later) {
    repairs = report.repairs.map(each => each.repair)
    if recalculate(later) returns after and after.accounts is some(settled) {
      prove settled.builders.size == accounts.builders.size
      prove every at, each in settled.builders { each.to_recover == 0 and each.to_refund == 0 } by {
        prove each.name == accounts.builders[at].name
        owes_the_same(
          accounts.builders[at],
          repairs,
          case,
          each,
          after.repairs.map(repair => repair.repair),
          later,
        )
      }
    }

    if every each in case.payments.refunds { each.paid_on <= case.as_of } {
      prove every each in accounts.builders {
        every day: Int { not rules.is_overdrawn(later.payments, each.name, day) }
      } by {
        owes_at_most_what_was_paid(each, repairs, case)
        stays_covered(each, case, later)
      }
    }
  }
}

// Whether `later` has each account's amounts as a further recovery and refund on the report's date.
spec fn are_entered(accounts: [Account], case: Case, later: Case) -> Bool {
  every each in accounts { is_entered(each, case, later) }
}

spec fn is_entered(account: Account, case: Case, later: Case) -> Bool {
  every day: Int {
    has_come = day >= case.as_of.day_number()
    transferred(later.payments.recoveries, account.name, day)
        == transferred(case.payments.recoveries, account.name, day)
          + (if has_come { account.to_recover.units } else { 0 })
      and transferred(later.payments.refunds, account.name, day)
        == transferred(case.payments.refunds, account.name, day)
          + (if has_come { account.to_refund.units } else { 0 })
  }
}

// Whoever the builders are, and whatever has been recovered or refunded, the rest is the same.
pub proof fn accounts_change_no_total_or_milestone(case: Case, other: Case) {
  require differ_only_in_accounts(case, other)
  claim if recalculate(case) returns report and recalculate(other) returns again {
    report.totals == again.totals
      and report.milestones.size == again.milestones.size
      and every at, milestone in report.milestones {
        milestone.reached == again.milestones[at].reached
          and milestone.clawback == again.milestones[at].clawback
      }
  }

  same_work_costs_the_same(case, :on_paper, other, :on_paper)
  same_work_costs_the_same(case, :actual, other, :actual)
  same_work_costs_the_same(case, :for_milestones, other, :for_milestones)
  if recalculate(case) returns report and recalculate(other) returns again {
    ids = report.repairs.map(each => each.repair)
    other_ids = again.repairs.map(each => each.repair)
    prove every id: Text { ids.has(id) == other_ids.has(id) }
    same_work_costs_the_same(case, :after_repairs(ids), other, :after_repairs(other_ids))
  }
}

spec fn differ_only_in_accounts(case: Case, other: Case) -> Bool {
  other.as_of == case.as_of
    and other.map.exchanges == case.map.exchanges
    and other.map.junctions == case.map.junctions
    and other.map.links == case.map.links
    and other.map.districts.size == case.map.districts.size
    and (every at, district in case.map.districts {
      other.map.districts[at].name == district.name
        and other.map.districts[at].villages == district.villages
    })
    and other.terms == case.terms
    and other.payments.milestones == case.payments.milestones
    and other.payments.upkeep == case.payments.upkeep
    and other.findings == case.findings
}

// The rest is the proof.

proof fn owes_at_most_what_was_paid(account: Account, repairs: [Text], case: Case) {
  require promises.is_account_right(account, repairs, case)
  claim 0 <= account.owed <= account.paid

  districts = rules.districts_of(account.name, case.map.districts)
  prove every at, share in account.districts { 0 <= share.owed <= share.paid } by {
    loses_at_most_what_was_paid(districts[at], case)
  }
}

proof fn loses_at_most_what_was_paid(district: District, case: Case) {
  claim 0
    <= rules.clawback_in(district, case, :for_milestones)
    <= rules.milestones_paid_in(district, case)
  claim 0 <= rules.upkeep_lost_in(district, case) <= rules.upkeep_paid_in(district, case)
  claim 0
    <= rules.upkeep_duplicated_in(district, case)
    <= rules.upkeep_paid_in(district, case) - rules.upkeep_lost_in(district, case)

  prove every each in case.payments.upkeep {
    paid = if each.paid_on <= case.as_of { each.amount.units } else { 0 }
    0
      <= rules.upkeep_duplicated(case, each)
      <= paid - rules.upkeep_lost(case, :actual, each)
      <= paid
  } by {
    no_payment_owes_more_than_it_paid(case, :actual, each)
  }
}

proof fn stays_covered(account: Account, case: Case, later: Case) {
  spec today = case.as_of.day_number()
  spec held = transferred(case.payments.recoveries, account.name, today)
    - transferred(case.payments.refunds, account.name, today)

  require is_entered(account, case, later)
  require 0 <= account.to_recover and account.to_refund.units <= held
  require every each in case.payments.refunds { each.paid_on <= case.as_of }
  require every day: Int { not rules.is_overdrawn(case.payments, account.name, day) }

  claim every day: Int { not rules.is_overdrawn(later.payments, account.name, day) }
}

proof fn owes_the_same(
  account: Account,
  repairs: [Text],
  case: Case,
  again: Account,
  other_repairs: [Text],
  other: Case,
) {
  require differ_only_in_accounts(case, other)
    and other.map == case.map
    and again.name == account.name
  require promises.is_account_right(account, repairs, case)
  require promises.is_account_right(again, other_repairs, other)
  claim again.owed == account.owed

  same_work_costs_the_same(case, :actual, other, :actual)
  same_work_costs_the_same(case, :for_milestones, other, :for_milestones)
  districts = rules.districts_of(account.name, case.map.districts)
  prove every at, district in districts {
    again.districts[at].owed == account.districts[at].owed
  } by {
    prove rules.clawback_in(district, other, :for_milestones)
      == rules.clawback_in(district, case, :for_milestones)
    prove rules.upkeep_lost_in(district, other) == rules.upkeep_lost_in(district, case)
  }
}

spec fn count_the_same_faults(case: Case, view: View, other: Case, other_view: View) -> Bool {
  differ_only_in_accounts(case, other) and every finding in case.findings {
    every day: Int {
      rules.disables(case, view, finding, day) == rules.disables(other, other_view, finding, day)
    }
  }
}

proof fn same_work_costs_the_same(case: Case, view: View, other: Case, other_view: View) {
  require count_the_same_faults(case, view, other, other_view)
  claim every terms in case.terms.milestones {
    rules.clawback(other, other_view, terms) == rules.clawback(case, view, terms)
      and every day: Int {
        is_met(other, other_view, terms, day) == is_met(case, view, terms, day)
      }
  }

  claim every each in case.payments.upkeep {
    rules.upkeep_lost(other, other_view, each) == rules.upkeep_lost(case, view, each)
  }

  claim rules.total_clawback(other, other_view) == rules.total_clawback(case, view)
  claim rules.total_upkeep_lost(other, other_view) == rules.total_upkeep_lost(case, view)

  same_routes(case, view, other, other_view)
  prove every at, district in case.map.districts {
    every day: Int {
      rules.connected_count(case, view, district, day)
        == rules.connected_count(other, other_view, other.map.districts[at], day)
    }
  }
}

proof fn same_routes(case: Case, view: View, other: Case, other_view: View) {
  require count_the_same_faults(case, view, other, other_view)
  claim every id: Text, day: Int {
    is_connected(case, view, id, day) == is_connected(other, other_view, id, day)
  }

  prove every id: Text, day: Int {
    works(case, view, id, day) == works(other, other_view, id, day)
  }
}
