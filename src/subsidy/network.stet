// The map, once it has been checked, with a number for each site and link.
import time { Date }
import ./days { Days }
import ./problems { Problem }
import ./records { NetworkMap }
import ./routes { Layout, Part, is_on, leads_to }
import ./rules {
  are_joined, has_accepted_village, has_village_accepted_on, is_accepted, is_listed, is_since,
  joins,
}

pub type Kind = exchange | junction | village(district: Size) | link
pub data District { name: Text, villages: List<Part> }

pub const earliest_date = Date { year: 0, month: 1, day: 1 }

// `ids`, `kinds`, `accepted` and `acceptance_dates` have an item for each part. `accepted` ends at
// the report's date, while an acceptance date can be later.
pub type Network {
  pub readonly ids: List<Text> = [],
  pub readonly kinds: List<Kind> = [],
  pub readonly accepted: List<Days> = [],
  pub readonly layout: Layout = Layout { neighbors: [], exchanges: [] },
  pub readonly districts: List<District> = [],
  acceptance_dates: List<Date?> = [],
  parts_by_id: Map<Text, Part> = Map(),
  districts_by_name: Map<Text, Size> = Map(),
}
  claim @kinds.size == @ids.size
    and @accepted.size == @ids.size
    and @acceptance_dates.size == @ids.size
    and @layout.neighbors.size == @ids.size

  // Each id and each district's name has just one number.
  claim every part, id in @ids { @parts_by_id.get(id) == part }
  claim every id, part in @parts_by_id { part < @ids.size and @ids[part] == id }
  claim every at, district in @districts { @districts_by_name.get(district.name) == at }
  claim every name, at in @districts_by_name {
    at < @districts.size and @districts[at].name == name
  }

  // Links work both ways.
  claim every from: Int, to: Int { leads_to(@layout, from, to) == leads_to(@layout, to, from) }
  claim every exchange in @layout.exchanges {
    exchange < @kinds.size and @kinds[exchange] is :exchange
  }

  // A village is listed once, and only in its own district.
  claim every kind in @kinds {
    if kind is :village(district) { district < @districts.size }
  }
  claim every at, district in @districts {
    every part: Int {
      district.villages.count(village => village == part) == Int(is_village_of(@kinds, part, at))
    }
  }

pub spec fn is_village_of(kinds: [Kind], part: Int, district: Int) -> Bool {
  0 <= part < kinds.size and kinds[part] is :village(its_district) and its_district == district
}

// The part that has this id, or -1.
pub spec fn Network.number_of(self, id: Str) -> Int {
  if @parts_by_id.get(id) is some(part) { part } else { -1 }
}

pub spec fn Network.accepts(self, id: Str, day: Int) -> Bool {
  is_on(@accepted, @number_of(id), day)
}

pub spec fn Network.was_accepted_on(self, id: Str, date: Date) -> Bool {
  @number_of(id) >= 0 and @acceptance_dates[@number_of(id)] == date
}

pub spec fn Network.joins(self, from: Str, to: Str) -> Bool {
  leads_to(@layout, @number_of(from), @number_of(to))
}

pub spec fn Network.has_exchange(self, id: Str) -> Bool {
  any exchange in @layout.exchanges { exchange == @number_of(id) }
}

// Whether `numbered` has these villages, in the same order.
pub spec fn Network.are_numbers_of(self, numbered: [Part], villages: [records.Village]) -> Bool {
  numbered.size == villages.size
    and every at, village in villages { numbered[at] == @number_of(village.id) }
}

pub spec fn Network.has_districts(self, districts: [records.District]) -> Bool {
  @districts.size == districts.size and every at, district in districts {
    @districts[at].name == district.name
      and @are_numbers_of(@districts[at].villages, district.villages)
  }
}

// Whether it has just the map's acceptance dates, links, exchanges and districts.
pub spec fn Network.is_of(self, map: NetworkMap, as_of: Date) -> Bool {
  (every id: Text, day: Int { @accepts(id, day) == is_accepted(map, as_of, id, day) })
    and (every from: Text, to: Text { @joins(from, to) == are_joined(map.links, from, to) })
    and (every id: Text { @has_exchange(id) == is_listed(map.exchanges, id) })
    and @has_districts(map.districts)
}

pub spec fn Network.has_dates_of(self, map: NetworkMap) -> Bool {
  every id: Text, date: Date {
    @was_accepted_on(id, date) == rules.was_accepted_on(map, id, date)
  }
}

pub fn Network.of(map: NetworkMap, as_of: Date) -> Network {
  claim if succeeds { result.is_of(map, as_of) }
  claim if succeeds { result.has_dates_of(map) }

  var network = Network {}
  all_days = days_since(earliest_date, as_of)
  for at, id in map.exchanges {
    invariant every other: Text, day: Int {
      network.accepts(other, day) == (is_listed(map.exchanges[..at], other) and all_days.has(day))
    }

    _ = network.add_part(id, :exchange, all_days)
  }

  for at, id in map.junctions {
    invariant every other: Text, day: Int {
      network.accepts(other, day)
        == ((is_listed(map.exchanges, other) or is_listed(map.junctions[..at], other))
          and all_days.has(day))
    }

    invariant every from: Text, to: Text { not network.joins(from, to) }
    invariant every other: Text {
      network.has_exchange(other) == is_listed(map.exchanges, other)
    }

    invariant every other: Text, date: Date { not network.was_accepted_on(other, date) }

    _ = network.add_part(id, :junction, all_days)
  }

  network.add_districts(map.districts, as_of)
  network.add_links(map.links, as_of)
  network
}

fn Network.part_called(self, id: Str) -> Part? { @parts_by_id.get(id) }

pub fn Network.district_called(self, name: Str) -> Size? { @districts_by_name.get(name) }

pub fn Network.village_called(self, id: Str) -> Part? {
  part = try @part_called(id)
  if @kinds[part] is :village(_) { part } else { none }
}

pub fn Network.district_of(self, village: Str) -> Size {
  claim is_village_of(@kinds, @number_of(village), result)

  part = @part_called(village) else panic("it's on the map")
  :village(district) = @kinds[part] else panic("it's a village")
  district
}

// An audit can reject a link or a village's connection.
pub fn Network.rejectable_called(self, id: Str) -> Part? {
  part = try @part_called(id)
  if @kinds[part] is :link | :village(_) { part } else { none }
}

// Only a link or a village can have one.
pub fn Network.acceptance_date(self, id: Str) -> Date? { @acceptance_dates[try @part_called(id)] }

// The days from `first` through `as_of`. There are none without a first day.
pub fn days_since(first: Date?, as_of: Date) -> Days {
  claim every day: Int {
    result.has(day) == (first is some(date) and date.day_number() <= day <= as_of.day_number())
  }

  date = first else return Days.empty()
  Days.between(date.day_number(), as_of.day_number() + 1)
}

// Whether the parts of an earlier network keep their numbers.
spec fn Network.extends(self, earlier: Network) -> Bool {
  every id: Text {
    if earlier.number_of(id) >= 0 { @number_of(id) == earlier.number_of(id) }
  }
}

spec fn Network.has_same_joins(self, earlier: Network) -> Bool {
  every from: Text, to: Text { @joins(from, to) == earlier.joins(from, to) }
}

spec fn Network.has_same_exchanges(self, earlier: Network) -> Bool {
  every id: Text { @has_exchange(id) == earlier.has_exchange(id) }
}

fn Network.add_part(
  edit self,
  id: Str,
  kind: Kind,
  take accepted: Days,
  acceptance_date: Date? = none,
) -> Part {
  proved require if kind is :village(district) { district < @districts.size }
  claim if succeeds {
    @number_of(id) == result and @extends(old self) and @has_same_joins(old self)
  }

  claim if succeeds {
    every other: Text, day: Int {
      @accepts(other, day)
        == ((old self).accepts(other, day) or (other == id and (old accepted).has(day)))
    }
  }

  claim if succeeds {
    every other: Text {
      @has_exchange(other)
        == ((old self).has_exchange(other) or (other == id and kind is :exchange))
    }
  }

  claim if succeeds {
    every other: Text, date: Date {
      @was_accepted_on(other, date)
        == ((old self).was_accepted_on(other, date) or (other == id and acceptance_date == date))
    }
  }

  claim if succeeds and kind is not :village(_) { @districts == old @districts }

  if @parts_by_id.has(id) { fail Problem.repeated("site or link", id) }
  part = @ids.size
  @parts_by_id[id] = part
  @ids.push(id)
  @kinds.push(kind)
  @accepted.push(accepted)
  @acceptance_dates.push(acceptance_date)
  @layout.neighbors.push([])
  match kind {
    :exchange => @layout.exchanges.push(part)
    :village(district) => @districts[district].villages.push(part)
    :junction | :link => {}
  }

  part
}

fn Network.add_districts(edit self, districts: [records.District], as_of: Date) {
  proved require @districts.size == 0
  claim if succeeds {
    @has_districts(districts) and @has_same_joins(old self) and @has_same_exchanges(old self)
  }

  claim if succeeds {
    every id: Text, day: Int {
      @accepts(id, day)
        == ((old self).accepts(id, day)
          or any district in districts { has_accepted_village(district.villages, as_of, id, day) })
    }
  }

  claim if succeeds {
    every id: Text, date: Date {
      @was_accepted_on(id, date)
        == ((old self).was_accepted_on(id, date)
          or any district in districts { has_village_accepted_on(district.villages, id, date) })
    }
  }

  for district in districts { @add_district(district, as_of) }
}

fn Network.add_district(edit self, district: records.District, as_of: Date) {
  claim if succeeds {
    @extends(old self) and @has_same_joins(old self) and @has_same_exchanges(old self)
  }

  claim if succeeds {
    @districts.size == (old @districts).size + 1
      and (every at, earlier in old @districts { @districts[at] == earlier })
      and @districts[@districts.size - 1].name == district.name
      and @are_numbers_of(@districts[@districts.size - 1].villages, district.villages)
  }

  claim if succeeds {
    every id: Text, day: Int {
      @accepts(id, day)
        == ((old self).accepts(id, day) or has_accepted_village(district.villages, as_of, id, day))
    }
  }

  claim if succeeds {
    every id: Text, date: Date {
      @was_accepted_on(id, date)
        == ((old self).was_accepted_on(id, date)
          or has_village_accepted_on(district.villages, id, date))
    }
  }

  if @districts_by_name.has(district.name) { fail Problem.repeated("district", district.name) }
  number = @districts.size
  @districts_by_name[district.name] = number
  @districts.push(District { name: district.name, villages: [] })
  for at, village in district.villages {
    invariant every n, earlier in old @districts { @districts[n] == earlier }
    invariant @are_numbers_of(@districts[number].villages, district.villages[..at])

    _ = @add_part(
      village.id,
      :village(number),
      days_since(village.accepted, as_of),
      village.accepted,
    )
  }
}

fn Network.add_links(edit self, links: [records.Link], as_of: Date) {
  claim if succeeds {
    @extends(old self) and @has_same_exchanges(old self) and @districts == old @districts
  }

  claim if succeeds {
    every from: Text, to: Text {
      @joins(from, to) == ((old self).joins(from, to) or are_joined(links, from, to))
    }
  }

  claim if succeeds {
    every id: Text, day: Int {
      @accepts(id, day)
        == ((old self).accepts(id, day)
          or any link in links { link.id == id and is_since(link.accepted, as_of, day) })
    }
  }

  claim if succeeds {
    every id: Text, date: Date {
      @was_accepted_on(id, date)
        == ((old self).was_accepted_on(id, date)
          or any link in links { link.id == id and link.accepted == date })
    }
  }

  for at, link in links {
    invariant every from: Text, to: Text {
      @joins(from, to) == ((old self).joins(from, to) or are_joined(links[..at], from, to))
    }

    @add_link(link, as_of)
  }
}

fn Network.add_link(edit self, link: records.Link, as_of: Date) {
  claim if succeeds {
    @extends(old self) and @has_same_exchanges(old self) and @districts == old @districts
  }

  claim if succeeds {
    every from: Text, to: Text {
      @joins(from, to) == ((old self).joins(from, to) or joins(link, from, to))
    }
  }

  claim if succeeds {
    every id: Text, day: Int {
      @accepts(id, day)
        == ((old self).accepts(id, day) or (link.id == id and is_since(link.accepted, as_of, day)))
    }
  }

  claim if succeeds {
    every id: Text, date: Date {
      @was_accepted_on(id, date)
        == ((old self).was_accepted_on(id, date) or (link.id == id and link.accepted == date))
    }
  }

  if link.ends[0] == link.ends[1] { fail Problem.link_to_itself(link.id) }
  part = @add_part(link.id, :link, days_since(link.accepted, as_of), link.accepted)
  @attach(link.id, part, link.ends[0])
  @attach(link.id, part, link.ends[1])
}

// Makes a link and the site at one of its ends neighbors.
fn Network.attach(edit self, link: Str, part: Part, end: Str) {
  proved require @number_of(link) == part
  claim if succeeds {
    every from: Text, to: Text {
      @joins(from, to)
        == ((old self).joins(from, to)
          or (from == link and to == end)
          or (from == end and to == link))
    }
  }

  site = @site_called(end) else fail Problem.unknown("link {link}", "site", end)
  @layout.neighbors[site].push(part)
  @layout.neighbors[part].push(site)
}

fn Network.site_called(self, id: Str) -> Part? {
  part = try @part_called(id)
  if @kinds[part] is :link { none } else { part }
}
