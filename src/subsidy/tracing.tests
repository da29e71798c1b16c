import graph
import random
import ./audit { recalculate }
import ./model
import ./random_cases { random_case, random_network }
import ./records { Case, Finding }
import ./report { Period }
import ./samples { finding, link, on, sample_case }
import ./timeline { Timeline }

fn traced(findings: [Finding], case: Case = sample_case()) -> List<Text> {
  recalculate(Case { ..case, findings: copy findings }).findings.map(each => each.cut_off.join(""))
}

test "a fault is traced downstream, and not up to another fault's villages" {
  expect traced([finding("xa"), finding("bc")]) == ["ABC", "C"]
  expect traced([finding("B"), finding("xa")]) == ["BC", "ABC"]
}

test "a fault isn't blamed for a neighboring branch" {
  var case = sample_case()
  case.map.links[2] = link("ac", "A", "C")
  expect traced([finding("xa"), finding("ab")], case) == ["ABC", "B"]
}

test "a ring's villages are traced to the cuts on both sides" {
  expect traced([finding("xd")]) == [""]
  expect traced([finding("xd"), finding("de")]) == ["D", "D"]
  expect traced([finding("xd"), finding("ex")]) == ["DE", "DE"]
}

test "cuts at different times don't combine" {
  expect traced([finding("xd", repaired: on("03-01")), finding("ex", failed_from: on("03-01"))])
    == ["", ""]
}

test "a link that was never accepted is no route, and cuts nothing off" {
  var case = sample_case()
  case.map.links.push(link("cx", "C", "X", accepted: none))
  expect traced([finding("xa"), finding("bc"), finding("cx")], case) == ["ABC", "C", ""]
}

test "a village's lost days start when it was connected on paper" {
  var case = Case { ..sample_case(), findings: [finding("xa", repaired: on("07-01"))] }
  case.map.links[2].accepted = on("02-01")
  expect recalculate(case).villages[2].cut_off
    == [Period { from: on("02-01"), through: on("06-30") }]
}

test "a link that's accepted after the repair doesn't put a neighboring branch downstream" {
  var case = Case { ..sample_case(), as_of: on("06-30") }
  case.map.links += [link("ac", "A", "C")]
  case.map.links[2].accepted = on("05-01")
  findings = [finding("xa", repaired: on("03-01")), finding("ab", repaired: on("03-01"))]
  expect traced(findings, case) == ["ABC", "B"]

  case.map.links[2].accepted = on("02-28")
  expect traced(findings, case) == ["ABC", "BC"]
}

test "a line's upstream villages stay upstream until the day that it's closed into a ring" {
  var case = Case { ..sample_case(), as_of: on("06-30") }
  case.map.links.push(link("cx", "C", "X", accepted: on("07-01")))
  findings = [finding("xa", repaired: on("03-01")), finding("bc", repaired: on("03-01"))]
  expect traced(findings, case) == ["ABC", "C"]

  case.as_of = on("07-01")
  expect traced(findings, case) == ["ABC", "C"]

  // From the day that the ring is closed, bc is one of the ways to A and B.
  expect traced([finding("xa"), finding("bc"), finding("cx")], case) == ["ABC", "ABC", "ABC"]
}

test "each finding lists the villages that the model does" (seed: u32) {
  case = random_case(seed)
  expect recalculate(case).findings.map(each => each.cut_off) == model.traced_villages(case)
}

test "fiber that's built after a fault's repair doesn't change whom it cut off" (seed: u32) {
  case = random_case(seed)
  before = recalculate(case).findings
  for village in case.map.districts.flat_map(district => district.villages) {
    var extended = copy case
    extended.map.links.push(link("new", village.id, case.map.exchanges[0], case.as_of))
    for at, after in recalculate(extended).findings {
      if not after.status.is_outstanding { expect after.cut_off == before[at].cut_off }
    }
  }
}

test "an abridged report differs only in counting each finding's later villages" (seed: u32) {
  case = random_case(seed)
  most = each(0..4)
  var expected = recalculate(case)
  for edit listed in expected.findings {
    if listed.cut_off.size > most { listed.more_cut_off = listed.cut_off.split_off(most).size }
  }

  expect recalculate(case, max_villages: most) == expected
}

fn is_among(day: Day, days: Days) -> Bool { days.count_missing(day, day + 1) == 0 }

test "on larger maps, it finds what a search for every fault on every day does" (seed: u32) {
  network = random_network(seed)
  var rng = random.new(seed +% 1)
  faults = List.filled_by(rng.below(30), n => {
    start = on("01-01").day_number() + rng.below(12)
    days = Days.between(start, start + 1 + rng.below(8))
    Fault {
      id: "F{n}",
      part: rng.below(network.ids.size),
      days,
      repair_by: on("01-31"),
      status: :repaired_in_time,
    }
  })

  (on_paper, actual) = (Timeline.of(network, []).connected, Timeline.of(network, faults).connected)
  cut_off = List.filled_by(on_paper.size, part => on_paper[part].without(actual[part]))
  one_in = 1 + rng.below(4)
  villages = network.districts[0].villages.filter(_ => rng.below(one_in) == 0)
  upstream = Upstream.of(network)
  for at, found in trace_faults(network, faults, cut_off, villages, each(0, 1, 99)) {
    var reached = Set<Part>()
    for span in faults[at].days.intersection(cut_off[faults[at].part]).spans() {
      for day in span.start..span.end {
        reached.add_all(graph.reachable([faults[at].part], from => {
          network.layout.neighbors[from].filter(
            to => is_among(day, cut_off[to]) and not upstream.is_upstream(to, of: from, day: day)
          )
        }))
      }
    }

    expect found.lowest(found.count()) == villages.filter(village => reached.has(village))
  }
}
