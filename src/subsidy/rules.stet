// The rules of SPEC.md and NOTES.md, in terms of the officers' own records. The claims on
// `recalculate` say that its report follows them. They never run, and they call none of the
// library's logic, so that one slip can't change both. Days are numbered from 1 January 1970.
import time { Date }
import ./records { Link, NetworkMap }

// Whether a day is from `first` through the report's date. None is without a first day.
pub spec fn is_since(first: Date?, as_of: Date, day: Int) -> Bool {
  first is some(date) and date.day_number() <= day <= as_of.day_number()
}

// Exchanges and junctions need no acceptance. The calendar starts with the year 0.
pub spec fn is_accepted(map: NetworkMap, as_of: Date, id: Str, day: Int) -> Bool {
  ((is_listed(map.exchanges, id) or is_listed(map.junctions, id))
      and -719_528 <= day <= as_of.day_number())
    or (any district in map.districts { has_accepted_village(district.villages, as_of, id, day) })
    or any link in map.links { link.id == id and is_since(link.accepted, as_of, day) }
}

pub spec fn is_listed(ids: [records.Id], id: Str) -> Bool {
  any each in ids { each == id }
}

pub spec fn has_accepted_village(
  villages: [records.Village],
  as_of: Date,
  id: Str,
  day: Int,
) -> Bool {
  any village in villages { village.id == id and is_since(village.accepted, as_of, day) }
}

// Whether one of the two is this link, and the other is a site at either of its ends.
pub spec fn joins(link: Link, from: Str, to: Str) -> Bool {
  (link.id == from and (link.ends[0] == to or link.ends[1] == to))
    or (link.id == to and (link.ends[0] == from or link.ends[1] == from))
}

pub spec fn are_joined(links: [Link], from: Str, to: Str) -> Bool {
  any link in links { joins(link, from, to) }
}
