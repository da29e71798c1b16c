fn layout_of(size: Size, joins: [(Part, Part)], exchanges: [Part]) -> Layout {
  var neighbors = List.filled(size, List<Part>())
  for (a, b) in joins {
    neighbors[a].push(b)
    neighbors[b].push(a)
  }

  Layout { neighbors, exchanges: copy exchanges }
}

const always_working = Days.between(0, 100)

test "a part is connected only while everything above it works" {
  layout = layout_of(3, [(0, 1), (1, 2)], [0])
  connected = connected_days(layout, [always_working, Days.between(10, 50), Days.between(20, 80)])
  expect connected[2] == Days.between(20, 50)
}

test "either side of a ring will do" {
  layout = layout_of(4, [(0, 1), (1, 2), (2, 3), (3, 0)], [0])
  working = [always_working, Days.between(0, 30), always_working, Days.between(60, 100)]
  expect connected_days(layout, working)[2] == Days.between(0, 30).union(Days.between(60, 100))
}

test "a second exchange will do" {
  layout = layout_of(4, [(0, 1), (1, 2), (2, 3)], [0, 3])
  working = [always_working, Days.empty(), always_working, always_working]
  expect connected_days(layout, working)[2] == always_working
}

test "a ring that's cut off doesn't keep itself connected" {
  layout = layout_of(5, [(0, 1), (1, 2), (2, 3), (3, 4), (4, 2)], [0])
  working = [always_working, Days.between(0, 5), always_working, always_working, always_working]
  expect connected_days(layout, working)[4] == Days.between(0, 5)
}
