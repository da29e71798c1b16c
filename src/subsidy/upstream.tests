import ./days { Days }
import ./random_cases { random_network }
import ./routes { connected_days }

test "a neighbor is upstream on just the days when a part has no route without it" (seed: u32) {
  network = random_network(seed)
  upstream = Upstream.of(network)
  on_paper = connected_days(network.layout, network.accepted)
  for neighbor, parts in network.layout.neighbors {
    var working = copy network.accepted
    working[neighbor] = Days.empty()
    without_it = connected_days(network.layout, working)
    for part in parts {
      shared = on_paper[part].intersection(on_paper[neighbor])
      open = shared.intersection(without_it[part])
      expect upstream.days_not_upstream(neighbor, of: part, days: shared) == open
      for span in shared.spans() {
        for day in span.start..span.end {
          expect upstream.is_upstream(neighbor, of: part, day: day)
            == (open.count_missing(day, day + 1) == 1)
        }
      }
    }
  }
}
