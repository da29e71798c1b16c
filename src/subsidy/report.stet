// What a recalculation returns. Its lists are in the order of the case's own.
import json { Json }
import time { Date }
import ./days { Days }
import ./faults
import ./milestones { Outcome }
import ./money { Rupees }
import ./promises { are_apart, covers }

pub data Report {
  as_of: Date,
  totals: Totals,
  milestones: List<MilestoneResult>,
  upkeep: List<UpkeepResult>,  // just the payments with a day that was lost
  duplicates: List<DuplicateResult>,
  repairs: List<RepairResult>,
  findings: List<FindingResult>,
  villages: List<VillageResult>,
  later_payments: List<Text>,                      // left out, since they were made after `as_of`
  accounts: Accounts? = none,                      // if the districts name their builders
  possible_repeats: List<PossibleRepeat>? = none,  // if there are any: recoveries, then refunds
}

pub Report is Json

pub data Totals {
  paid: Rupees,
  milestone_clawback: Rupees,
  upkeep_lost: Rupees,
  upkeep_duplicated: Rupees,
  owed: Rupees,                   // the sum of those three
  owed_without_findings: Rupees,  // what's duplicated, or the map itself doesn't support
  restorable: Rupees,             // by making every outstanding repair on `as_of`
}

// One builder's refund is never set against another's debt, so both sums can be above zero.
pub data Accounts {
  builders: List<Account>,  // in the order of their first districts
  to_recover: Rupees,
  to_refund: Rupees,
}

// Its first six amounts are the sums of its districts'. At least one of the last two is zero.
pub data Account {
  name: Text,
  paid: Rupees,
  milestone_clawback: Rupees,
  upkeep_lost: Rupees,
  upkeep_duplicated: Rupees,
  owed: Rupees,  // before recoveries and refunds
  restorable: Rupees,
  districts: List<Share>,
  recovered: Rupees,
  refunded: Rupees,
  to_recover: Rupees,
  to_refund: Rupees,
}

// A recovery or a refund with the same builder, date and amount as an earlier one. Both are
// counted.
pub data PossibleRepeat {
  payment: Text,
  same_as: Text,  // the first in the case that it matches
}

// A district's part of the totals.
pub data Share {
  name: Text,
  paid: Rupees = 0,
  milestone_clawback: Rupees = 0,
  upkeep_lost: Rupees = 0,
  upkeep_duplicated: Rupees = 0,
  owed: Rupees = 0,
  restorable: Rupees = 0,  // by making every outstanding repair, in any district
}

pub data MilestoneResult {
  id: Text,
  district: Text,
  due: Date,
  villages_needed: Int,
  connected_by_due: Int,      // the most that counted at once
  originally_reached: Date?,  // by the map alone
  reached: Date?,
  outcome: Outcome,
  paid: Rupees,
  earned: Rupees,
  clawback: Rupees,
}

pub data UpkeepResult { payment: Text, village: Text, paid: Rupees, days_lost: Int, lost: Rupees }

// An upkeep payment with a day that an earlier one for its village covers.
pub data DuplicateResult {
  payment: Text,
  village: Text,
  paid: Rupees,
  days_duplicated: Int,
  duplicated: Rupees,
  first_paid_by: Text,  // the earliest payment that covers its first duplicated day
}

// What an outstanding repair would restore if it were made on `as_of`. Repairs can depend on each
// other, or restore the same money, so these amounts don't add up to `Totals.restorable`.
pub data RepairResult {
  repair: Text,  // the link or village
  findings: List<Text>,
  repair_by: Date,           // the earliest of those findings' deadlines
  restores_alone: Rupees,    // with no other repair
  restores_if_last: Rupees,  // on top of all the other repairs
}

pub data FindingResult {
  id: Text,
  rejects: Text,
  status: faults.Status,
  repair_by: Date,
  cut_off: List<Text>,         // the villages downstream that lost their route while it lasted
  more_cut_off: Size? = none,  // how many of those an abridged report left out, if it left any
}

pub data VillageResult {
  id: Text,
  district: Text,
  connected: List<Period>,  // when it truly had a working route
  cut_off: List<Period>,    // when it only had one on paper
}

// Both days are included.
pub data Period { from: Date, through: Date }

pub fn periods_of(days: Days) -> List<Period> {
  claim every day: Int { covers(result, day) == days.has(day) }
  claim are_apart(result)

  days.spans().map(span => {
    Period { from: Date.from_day_number(span.start), through: Date.from_day_number(span.end - 1) }
  })
}
