import ./audit { recalculate }
import ./samples { connected, link, on, refusal, sample_case }

test "a village is connected once the last part of its route is accepted" {
  var case = sample_case()
  case.map.links[1].accepted = on("03-01")
  case.map.districts[0].villages[2].accepted = on("04-01")
  report = recalculate(case)
  expect connected(report, "A") == "01-01..12-31"
  expect connected(report, "B") == "03-01..12-31"
  expect connected(report, "C") == "04-01..12-31"
}

test "a link that isn't accepted by the report's date carries nothing" {
  var case = sample_case()
  case.as_of = on("06-30")
  case.map.links[2].accepted = each(none, on("07-01"))
  expect connected(recalculate(case), "C") == ""
}

test "a route can pass a village by a junction, but not through an unaccepted connection" {
  var case = sample_case()
  case.map.districts[0].villages[1].accepted = none
  expect connected(recalculate(case), "C") == ""

  case.map.junctions = ["J"]
  case.map.links += [link("aj", "A", "J"), link("cj", "C", "J")]
  expect connected(recalculate(case), "C") == "01-01..12-31"
}

test "the first and last dates of the calendar can be used" {
  var case = sample_case()
  case.as_of = Date { year: 9999, month: 12, day: 31 }
  case.map.links[0].accepted = earliest_date
  case.map.districts[0].villages[0].accepted = earliest_date
  expect connected(recalculate(case), "A") == "0000-01-01..9999-12-31"
}

test "a link that contradicts the map is refused" {
  (added, message) = each(
    (link("A", "X", "B"), "more than one site or link is called A"),
    (link("new", "X", "Z"), "link new: there is no site called Z"),
    (link("new", "X", "ab"), "link new: there is no site called ab"),
    (link("new", "B", "B"), "link new: both of its ends are the same"),
  )
  var case = sample_case()
  case.map.links.push(added)
  expect (try refusal(case)).text() == message
}

test "two districts can't have one name" {
  var case = sample_case()
  case.map.districts[1].name = "North"
  expect recalculate(case) fails :repeated("district", "North")
}
