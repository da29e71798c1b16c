// A timeline on which repairs are made and taken back, to see what would be owed. Each repair
// touches just the parts that it reconnects.
import ./coverage { Coverage }
import ./days { Days }
import ./ledger { Ledger, villages_gained }
import ./milestones { Milestone, are_milestones_of, clawbacks_agree }
import ./money { Rupees }
import ./network { Network }
import ./records { Case }
import ./routes { Gain, Part, are_added, are_exact, has_route, includes, is_on, times_gained }
import ./rules { View, total_clawback }
import ./timeline { Timeline, are_counts_of, count_as_in, routes_agree, work_as_in }

// `repaired` has the days on which each part would work once it's repaired.
pub type Trial {
  pub readonly case: ProofOnly<Case>,
  pub readonly network: read Network,
  pub readonly repaired: [Days],
  pub readonly working: List<Days>,
  connected: List<Days>,
  ledger: Ledger,
}
  claim @network.is_of(@case.map, @case.as_of) and are_milestones_of(@ledger.milestones, @case)
  claim @repaired.size == @working.size and includes(@repaired, @working)

  // However many repairs have been made and taken back, it's what a fresh search would find.
  claim are_exact(@connected, @network.layout, @working)
  claim are_counts_of(@ledger.coverage, @network, @connected)

// The parts' days before they were repaired, and all that was reconnected.
data Undo { working: List<Days>, gains: List<Gain> }

// Each part's working days once these parts are repaired.
pub spec fn with_repairs(working: [Days], repaired: [Days], parts: [Part]) -> [Days] {
  range_list(0, min(working.size, repaired.size))
    .map(part => if is_among(parts, part) { repaired[part] } else { working[part] })
}

pub spec fn is_among(parts: [Part], part: Int) -> Bool {
  any each in parts { each == part }
}

pub spec fn are_repairable(parts: [Part], network: Network) -> Bool {
  every part in parts {
    part < network.ids.size and not network.layout.exchanges.has(part)
  }
}

// Whether this is the milestone clawback by the rules, if the parts work on just these days.
pub spec fn is_owed(amount: Rupees, working: [Days], case: Case, network: Network) -> Bool {
  opaque
  every view: View {
    if work_as_in(working, view, case, network) { amount.units == total_clawback(case, view) }
  }
}

// The same for each district's coverage.
pub spec fn is_coverage(
  coverage: [Coverage],
  working: [Days],
  case: Case,
  network: Network,
) -> Bool {
  opaque
  every view: View {
    if work_as_in(working, view, case, network) { count_as_in(coverage, view, case) }
  }
}

pub fn Trial.new(
  network: Network,
  milestones: [Milestone],
  take timeline: Timeline,
  repaired: [Days],
  case: ProofOnly<Case>,
) -> Trial {
  proved require network.is_of(case.map, case.as_of) and are_milestones_of(milestones, case)
  proved require timeline.is_exact(network)
  proved require repaired.size == timeline.working.size and includes(repaired, timeline.working)
  claim result.working == old timeline.working and result.repaired == repaired
  claim result.case == case and identical(result.network, network)

  Timeline { working, connected, coverage } = take timeline
  Trial { case, network, repaired, working, connected, ledger: Ledger.new(milestones, coverage) }
}

pub fn Trial.owed(edit self) -> Rupees {
  claim is_owed(result, @working, @case, @network)

  owed = @ledger.owed()
  prove every view: View {
    if work_as_in(@working, view, @case, @network) { owed.units == total_clawback(@case, view) }
  } by {
    routes_agree(@case, view, @network, @working)
    clawbacks_agree(@ledger.milestones, @ledger.coverage, view, @case)
  }

  owed
}

pub fn Trial.owed_after(edit self, parts: [Part]) -> Rupees {
  proved require are_repairable(parts, @network)
  claim is_owed(result, with_repairs(@working, @repaired, parts), @case, @network)
  claim @working == old @working

  undo = @make(parts)
  owed = @owed()
  @take_back(parts, undo, proof_only(old @working))
  owed
}

// Each district's coverage once these parts are repaired.
pub fn Trial.coverage_after(edit self, parts: [Part]) -> List<Coverage> {
  proved require are_repairable(parts, @network)
  claim is_coverage(result, with_repairs(@working, @repaired, parts), @case, @network)
  claim @working == old @working

  undo = @make(parts)
  coverage = copy @ledger.coverage
  prove every view: View {
    if work_as_in(@working, view, @case, @network) { count_as_in(coverage, view, @case) }
  } by {
    routes_agree(@case, view, @network, @working)
  }

  @take_back(parts, undo, proof_only(old @working))
  coverage
}

// For each repair, what would be owed after all of the others. Each half is worked out with the
// other half made, so n repairs take n log n steps and not n squared.
pub fn Trial.owed_after_others(edit self, parts: [Part]) -> List<Rupees> {
  proved require are_repairable(parts, @network)
  claim result.size == parts.size and @working == old @working
  claim @case == old @case and identical(@network, old @network) and @repaired == old @repaired
  claim every at in 0..parts.size {
    is_owed(result[at], with_repairs(@working, @repaired, parts.without(at)), @case, @network)
  }

  if parts.size == 0 { return [] }
  if parts.size == 1 { return [@owed_after([])] }
  (first, second) = (parts[..parts.size / 2], parts[parts.size / 2..])
  spec before = @working
  second_made = @make(second)
  first_owed = @owed_after_others(first)
  @take_back(second, second_made, proof_only(before))
  first_made = @make(first)
  second_owed = @owed_after_others(second)
  @take_back(first, first_made, proof_only(before))

  proof halves_make_the_whole(@working, @repaired, parts, parts.size / 2)
  first_owed + second_owed
}

fn Trial.make(edit self, parts: [Part]) -> Undo {
  proved require are_repairable(parts, @network)
  claim @working == with_repairs(old @working, @repaired, parts)
  claim result.leads_back(parts, @network, old @working, @working)

  var undo = Undo { working: parts.map(part => @working[part]), gains: [] }
  for at, part in parts {
    invariant @working == with_repairs(old @working, @repaired, parts[..at])
    invariant are_exact(@connected, @network.layout, @working)
    invariant are_added(undo.gains, old @connected, @connected)

    spec before = @working
    @working[part] = @repaired[part]
    undo.gains.append(
      routes.reconnect(@network.layout, @working, edit @connected, part, proof_only(before))
    )
  }

  @ledger.recount(@network, undo.gains, 1)
  proof gains_are_counted(undo.gains, @network, old @connected, @connected)
  undo
}

// No two gains share a day of the same part, so they can be taken back in any order.
fn Trial.take_back(edit self, parts: [Part], undo: Undo, before: ProofOnly<List<Days>>) {
  proved require are_repairable(parts, @network)
  proved require before.size == @repaired.size and includes(@repaired, before)
  proved require @working == with_repairs(before, @repaired, parts)
  proved require undo.leads_back(parts, @network, before, @working)
  claim @working == before

  for at, part in parts {
    invariant every each in 0..before.size {
      @working[each]
        == if is_among(parts[..at], each) { before[each] } else { (old @working)[each] }
    }

    @working[part] = undo.working[at]
  }

  for at, gain in undo.gains {
    invariant every part: Int, day: Int {
      is_on(@connected, part, day)
        == (is_on(old @connected, part, day) and times_gained(undo.gains[..at], part, day) == 0)
    }

    @connected[gain.part] = @connected[gain.part].without(gain.days)
  }

  @ledger.recount(@network, undo.gains, -1)
  proof gains_are_counted(undo.gains, @network, @connected, old @connected)
}

// The rest is the proof.

// Whether it has the parts' earlier days, and each day that gained a route just once.
spec fn Undo.leads_back(
  self,
  parts: [Part],
  network: Network,
  before: [Days],
  after: [Days],
) -> Bool {
  @working.size == parts.size
    and (every at, part in parts { part < before.size and @working[at] == before[part] })
    and every part: Int, day: Int {
      Int(has_route(network.layout, after, part, day))
        == Int(has_route(network.layout, before, part, day)) + times_gained(@gains, part, day)
    }
}

proof fn gains_are_counted(gains: [Gain], network: Network, before: [Days], after: [Days]) {
  require are_added(gains, before, after)
  claim every at, district in network.districts {
    every day: Int {
      district.villages.count(village => is_on(after, village, day))
        == district.villages.count(village => is_on(before, village, day))
          + villages_gained(gains, network, at, day)
    }
  } by {
    gains_by_village(gains, network, at, day)
  }
}

// Each village is in its district's list once, so each of its gains is counted once.
proof fn gains_by_village(gains: [Gain], network: Network, district: Int, day: Int) {
  require 0 <= district < network.districts.size

  spec villages = network.districts[district].villages
  claim villages.sum(village => times_gained(gains, village, day))
    == villages_gained(gains, network, district, day)

  if gains.last() is some(last) {
    gains_by_village(gains[..gains.size - 1], network, district, day)
    prove villages.sum(village => times_gained(gains, village, day))
      == villages.sum(village => times_gained(gains[..gains.size - 1], village, day))
        + if last.days.has(day) { villages.count(village => village == last.part) } else { 0 }
  }
}

proof fn halves_make_the_whole(working: [Days], repaired: [Days], parts: [Part], middle: Int) {
  require 0 <= middle <= parts.size and working.size == repaired.size

  spec (first, second) = (parts[..middle], parts[middle..])
  claim every at in 0..middle {
    with_repairs(with_repairs(working, repaired, second), repaired, first.without(at))
      == with_repairs(working, repaired, parts.without(at))
  }

  claim every at in middle..parts.size {
    with_repairs(with_repairs(working, repaired, first), repaired, second.without(at - middle))
      == with_repairs(working, repaired, parts.without(at))
  }
}
