// The model's cases are too small for rings within rings, so these maps are larger.
import random
import ./records { District, Link, NetworkMap, Village }
import ./routes { connected_days }
import ./samples { on }

// Up to 30 sites, joined at random. Everything is accepted in the first nine days of January.
fn random_network(seed: u32) -> Network {
  var rng = random.new(seed)
  var sites: List<records.Id> = List.filled_by(3 + rng.below(28), n => "S{n}")
  links = List.filled_by(sites.size + rng.below(sites.size), n => {
    end = 1 + n % (sites.size - 1)
    Link {
      id: "L{n}",
      ends: [sites[end], sites[max(end - 1 - rng.below(5), 0)]],
      accepted: on("01-0{1 + rng.below(9)}"),
    }
  })

  rng.shuffle(edit sites)
  exchange_count = 1 + rng.below(3)
  villages =
    sites[exchange_count..].map(id => Village { id, accepted: on("01-0{1 + rng.below(9)}") })
  map = NetworkMap {
    exchanges: copy sites[..exchange_count],
    districts: [District { name: "D", villages }],
    links,
  }

  Network.of(map, on("01-31"))
}

test "a neighbor is upstream on just the days when a part has no route without it" (seed: u32) {
  network = random_network(seed)
  upstream = Upstream.of(network)
  on_paper = connected_days(network.layout, network.accepted)
  for neighbor, parts in network.layout.neighbors {
    var working = copy network.accepted
    working[neighbor] = Days.empty()
    without_it = connected_days(network.layout, working)
    for part in parts {
      shared = on_paper[part].intersection(on_paper[neighbor])
      expect upstream.open_days(part, neighbor, shared) == shared.intersection(without_it[part])
    }
  }
}
