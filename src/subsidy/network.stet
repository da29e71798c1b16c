// The map, once it has been checked, with a number for each site and link.
import time { Date }
import ./days { Days }
import ./problems { Problem }
import ./records { NetworkMap }
import ./routes { Layout, Part }

pub type Kind = exchange | junction | village(district: Size) | link
pub data District { name: Text, villages: List<Part> }

// `ids`, `kinds` and `accepted` have an item for each part.
pub type Network {
  pub readonly ids: List<Text> = [],
  pub readonly kinds: List<Kind> = [],
  pub readonly accepted: List<Days> = [],
  pub readonly layout: Layout = Layout { neighbors: [], exchanges: [] },
  pub readonly districts: List<District> = [],
  parts_by_id: Map<Text, Part> = Map(),
  districts_by_name: Map<Text, Size> = Map(),
}

pub const earliest_date = Date { year: 0, month: 1, day: 1 }

pub fn Network.of(map: NetworkMap, as_of: Date) -> Network {
  var network = Network {}
  all_days = days_since(earliest_date, as_of)
  for id in map.exchanges {
    exchange = network.add_part(id, :exchange, all_days)
    network.layout.exchanges.push(exchange)
  }

  for id in map.junctions { _ = network.add_part(id, :junction, all_days) }
  for district in map.districts { network.add_district(district, as_of) }
  for link in map.links { network.add_link(link, as_of) }

  network
}

fn Network.part_called(self, id: Str) -> Part? { @parts_by_id.get(id) }

pub fn Network.district_called(self, name: Str) -> Size? { @districts_by_name.get(name) }

pub fn Network.village_called(self, id: Str) -> Part? {
  part = try @part_called(id)
  if @kinds[part] is :village(_) { part } else { none }
}

// An audit can reject a link or a village's connection.
pub fn Network.rejectable_called(self, id: Str) -> Part? {
  part = try @part_called(id)
  if @kinds[part] is :link | :village(_) { part } else { none }
}

// The days from `first` through `as_of`. There are none without a first day.
pub fn days_since(first: Date?, as_of: Date) -> Days {
  claim every day: Int {
    result.has(day) == (first is some(date) and date.day_number() <= day <= as_of.day_number())
  }

  date = first else return Days.empty()
  Days.between(date.day_number(), as_of.day_number() + 1)
}

fn Network.add_part(edit self, id: Str, kind: Kind, take accepted: Days) -> Part {
  if @parts_by_id.has(id) { fail Problem.repeated("site or link", id) }
  part = @ids.size
  @parts_by_id[id] = part
  @ids.push(id)
  @kinds.push(kind)
  @accepted.push(accepted)
  @layout.neighbors.push([])
  part
}

fn Network.add_district(edit self, district: records.District, as_of: Date) {
  if @districts_by_name.has(district.name) { fail Problem.repeated("district", district.name) }
  number = @districts.size
  villages = district.villages.map(village => {
    @add_part(village.id, :village(number), days_since(village.accepted, as_of))
  })

  @districts_by_name[district.name] = number
  @districts.push(District { name: district.name, villages })
}

fn Network.add_link(edit self, link: records.Link, as_of: Date) {
  if link.ends[0] == link.ends[1] { fail Problem.link_to_itself(link.id) }
  part = @add_part(link.id, :link, days_since(link.accepted, as_of))
  for end in link.ends {
    site = @site_called(end) else fail Problem.unknown("link {link.id}", "site", end)
    @layout.neighbors[site].push(part)
    @layout.neighbors[part].push(site)
  }
}

fn Network.site_called(self, id: Str) -> Part? {
  part = try @part_called(id)
  if @kinds[part] is :link { none } else { part }
}
