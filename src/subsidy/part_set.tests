// So few parts that generated ones often share a word, and enough that some words are empty.
type NearPart = Int where 0 <= it <= 500

fn set_of(parts: [NearPart]) -> PartSet { PartSet.of(parts.map(part => Part(part))) }

test "a union has each part of either set once, in order" (
  a: List<NearPart>,
  b: List<NearPart>,
  most: u8,
) {
  both = set_of(a).union(set_of(b))
  expected = Set.of(a + b).keys().sorted().map(part => Part(part))
  expect both == set_of(a + b)
  expect both.count() == expected.size
  expect both.lowest(both.count()) == expected
  expect both.lowest(most) == expected.first_items(most)
}
