// Works out how much of the milestone clawback each outstanding repair would restore, if it were
// made on the report's date. Upkeep for days that are already lost can't be restored.
import time { Date }
import ./days { Days }
import ./faults { Fault, against_milestones, working_days }
import ./ledger { Ledger }
import ./milestones { Milestone }
import ./money { Rupees }
import ./network { Network }
import ./report { RepairResult }
import ./routes { Gain, Part }
import ./timeline { Timeline }

pub data Quotes { repairs: List<RepairResult>, all_together: Rupees }

// One repair settles all of a part's outstanding findings, and leaves it with these `working` days.
data Repair { part: Part, faults: List<Fault>, working: Days }

// `credited` is the timeline that counts towards milestones, with no further repairs.
pub fn quote(
  network: Network,
  faults: [Fault],
  milestones: [Milestone],
  take credited: Timeline,
  as_of: Date,
) -> Quotes {
  repairs = outstanding_repairs(network, faults, as_of)
  var trial = Trial.new(network, milestones, credited)
  owed_now = trial.owed()
  owed_after_one = List.filled_by(repairs.size, at => trial.owed_after(repairs[at..at + 1]))
  owed_after_all = trial.owed_after(repairs)
  owed_after_others = trial.owed_after_others(repairs)
  results = List.filled_by(repairs.size, at => RepairResult {
    repair: network.ids[repairs[at].part],
    findings: repairs[at].faults.map(fault => fault.id),
    repair_by: repairs[at].faults.map(fault => fault.repair_by).min()
      else panic("a repair has at least one fault"),
    restores_alone: owed_now - owed_after_one[at],
    restores_if_last: owed_after_others[at] - owed_after_all,
  })

  Quotes { repairs: results, all_together: owed_now - owed_after_all }
}

fn outstanding_repairs(network: Network, faults: [Fault], as_of: Date) -> List<Repair> {
  var by_part = Map<Part, List<Fault>>()
  for fault in faults {
    if fault.status.is_outstanding { by_part.get_or_insert(fault.part, []).push(fault) }
  }

  remaining = against_milestones(faults.map(fault => fault.repaired_today(as_of)))
  working = working_days(network.accepted, remaining)
  by_part.map((part, its_faults) => Repair { part, faults: its_faults, working: working[part] })
}

// A timeline on which repairs are made and taken back. Each touches just the parts that it
// reconnects.
type Trial { network: read Network, working: List<Days>, connected: List<Days>, ledger: Ledger }

// What it takes to undo a repair.
data Undo { part: Part, working: Days, gains: List<Gain> }

fn Trial.new(network: Network, milestones: [Milestone], take timeline: Timeline) -> Trial {
  Timeline { working, connected, coverage } = take timeline
  Trial { network, working, connected, ledger: Ledger.new(milestones, coverage) }
}

fn Trial.owed(edit self) -> Rupees { @ledger.owed() }

fn Trial.owed_after(edit self, repairs: [Repair]) -> Rupees {
  undos = @make(repairs)
  owed = @owed()
  @take_back(undos)
  owed
}

// For each repair, what would be owed after all of the others. Each half is worked out with the
// other half made, so n repairs take n log n steps and not n squared.
fn Trial.owed_after_others(edit self, repairs: [Repair]) -> List<Rupees> {
  if repairs.size <= 1 { return repairs.map(_ => @owed()) }
  var owed = List<Rupees>()
  (first, second) = (repairs[..repairs.size / 2], repairs[repairs.size / 2..])
  for (half, other_half) in [(first, second), (second, first)] {
    undos = @make(other_half)
    owed.append(@owed_after_others(half))
    @take_back(undos)
  }

  owed
}

fn Trial.make(edit self, repairs: [Repair]) -> List<Undo> {
  repairs.map(repair => {
    working = replace(edit @working[repair.part], repair.working)
    gains = routes.reconnect(@network.layout, @working, edit @connected, repair.part)
    @ledger.recount(@network, gains, 1)
    Undo { part: repair.part, working, gains }
  })
}

// No two gains share a day of the same part, so they can be taken back in any order.
fn Trial.take_back(edit self, undos: [Undo]) {
  for undo in undos {
    @working[undo.part] = undo.working
    for gain in undo.gains {
      @connected[gain.part] = @connected[gain.part].without(gain.days)
    }

    @ledger.recount(@network, undo.gains, -1)
  }
}
