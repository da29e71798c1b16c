// What the officers supply. Anything that's dated after `as_of` hasn't happened yet.
import json { Json }
import time { Date }
import ./money { Amount }

pub type Id = Text where not it.is_blank(), "can't be blank"

pub data Case {
  as_of: Date,
  map: NetworkMap,
  terms: Terms,
  payments: Payments,
  findings: List<Finding>,
}

pub Case is Json

// Exchanges, junctions, villages and links all need different ids.
pub data NetworkMap {
  exchanges: List<Id>,
  junctions: List<Id> = [],
  districts: List<District>,
  links: List<Link>,
}

// Either every district names its builder, or none does.
pub data District { name: Id, villages: List<Village>, builder: Id? = none }

// `accepted` is the day from which the village's own connection counts, if it has been accepted.
pub data Village { id: Id, accepted: Date? = none }

// A link carries traffic both ways, from the day that it's accepted.
pub data Link { id: Id, ends: [Id; 2], accepted: Date? = none }

// A repair is in time up to `repair_days` after its finding.
pub data Terms { repair_days: DayCount, milestones: List<MilestoneTerms> }

pub type DayCount = Int where it >= 0

// Meeting the target by `due` earns `amount`, and meeting it after that earns `late_amount`.
pub data MilestoneTerms {
  id: Id,
  district: Id,
  target: Target,
  due: Date,
  amount: Amount,
  late_amount: Amount = 0,
} where late_amount <= amount, "late_amount is more than amount"

// How many of the district's villages have to be connected at once.
pub type Target = villages(VillageCount) | percent(Percent)
pub type VillageCount = Int where it >= 1
pub type Percent = Decimal(2) where 0 < it <= 100

pub data Payments {
  milestones: List<MilestonePayment> = [],
  upkeep: List<UpkeepPayment> = [],
  recoveries: List<Transfer> = [],  // taken back from a builder
  refunds: List<Transfer> = [],     // returned to one
}

pub data MilestonePayment { id: Id, milestone: Id, paid_on: Date, amount: Amount }

// Pays for keeping one village connected on each day of a period.
pub data UpkeepPayment {
  id: Id,
  village: Id,
  paid_on: Date,
  from: Date,
  through: Date,
  amount: Amount,
} where from <= through, "from is after through"

// A recovery or a refund.
pub data Transfer { id: Id, builder: Id, paid_on: Date, amount: Amount }

// Without `failed_from`, the audit found that it never worked.
pub data Finding {
  id: Id,
  rejects: Id,  // a link, or a village's connection
  found: Date,
  failed_from: Date? = none,
  repaired: Date? = none,
}
  where is_in_order(failed_from, found), "failed_from is after found",
    is_in_order(failed_from, repaired), "failed_from is after repaired"

fn is_in_order(earlier: Date?, later: Date?) -> Bool {
  not (earlier is some(first) and later is some(second) and first > second)
}

// A misspelled field is refused, since skipping one could change what a builder owes.
pub fn Case.from_json(source: [u8]) -> Case fails json.Error { json.decode_strict<Case>(source) }
