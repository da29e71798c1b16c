// The reasons why a case can't be recalculated. Each names the record to correct.
import time { Date }

pub type Problem =
  | repeated(kind: Text, id: Text)
  | unknown(record: Text, kind: Text, id: Text)
  | link_to_itself(link: Text)
  | no_builder(district: Text)
  | period_too_long(finding: Text)
  | recoveries_too_large(builder: Text)
  | refunded_too_much(builder: Text, day: Date)
  | repaired_before_acceptance(finding: Text, rejects: Text, repaired: Date, accepted: Date)
  | too_few_villages(milestone: Text, village_count: Int)
  | total_too_large(payment: Text)

pub Problem is Shown {
  fn text(self) -> Text {
    match self {
      :repeated(kind, id) => "more than one {kind} is called {id}"
      :unknown(record, kind, id) => "{record}: there is no {kind} called {id}"
      :link_to_itself(link) => "link {link}: both of its ends are the same"
      :no_builder(district) => "district {district}: it names no builder, though other districts do"
      :period_too_long(finding) => "finding {finding}: its repair period ends after the year 9999"
      :recoveries_too_large(builder) =>
        "builder {builder}: the total recovered and to recover is too large to add up"
      :refunded_too_much(builder, day) => "builder {builder}: by the end of {day}, more had been refunded to it than recovered from it"
      :repaired_before_acceptance(finding, rejects, repaired, accepted) => "finding {finding}: {rejects} was repaired on {repaired}, before it was accepted on {accepted}"
      :too_few_villages(milestone, village_count) => "milestone {milestone}: its district has only {village_count.with_noun("village", "villages")}"
      :total_too_large(payment) => "payment {payment}: the total paid is too large to add up"
    }
  }
}

pub fn refuse_reused_ids(kind: Str, ids: [Str]) {
  claim succeeds == every later in 0..ids.size {
    every earlier in 0..later { ids[earlier] != ids[later] }
  }

  var seen = Set<Text>()
  for at, id in ids {
    invariant every each in seen {
      any earlier in 0..at { ids[earlier] == each }
    }

    if seen.has(id) { fail Problem.repeated(kind, id) }
    seen.add(id)
  }
}
