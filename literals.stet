// Finds stems by a literal that they have at some depth, whatever comes before it. A trie can only
// do that by trying every branch.

import ./multimap { MultiMap }
import ./pattern { Segment }

// V is whatever identifies a stem.
pub type LiteralIndex<V: Key + Copy + Owned> { stems: MultiMap<Place, V> }

pub data Place { depth: Int, segment: Segment }

pub fn LiteralIndex.new() -> LiteralIndex<V> {
  claim every place: Place, value: V { not result.has(place, value) }

  LiteralIndex { stems: MultiMap.new() }
}

pub spec fn LiteralIndex.has(self, place: Place, value: V) -> Bool { @stems.has(place, value) }

// Whether a stem is listed under a place. Its first segment is left out, since a trie finds that.
pub spec fn is_listed_at(stem: [Segment], place: Place) -> Bool {
  0 < place.depth < stem.size
    and stem[place.depth] == place.segment
    and place.segment is :literal(_)
}

// Lists a stem under each of its literals, or takes it off those lists.
pub fn LiteralIndex.put(edit self, stem: [Segment], value: V, is_listed: Bool) {
  claim every place: Place, other: V {
    @has(place, other)
      == if other == value and is_listed_at(stem, place) {
        is_listed
      } else {
        (old self).has(place, other)
      }
  }

  for depth, segment in stem {
    if depth == 0 or segment is :wildcard { continue }
    place = Place { depth, segment }
    if is_listed { @stems.add(place, value) } else { @stems.remove(place, value) }
  }
}

// Of the literals that follow a stem's first wildcard, returns the one that the fewest stems share.
pub fn LiteralIndex.rarest_after_wildcard(self, stem: [Segment]) -> Place? {
  claim if result is some(place) { is_listed_at(stem, place) }

  first_wildcard = try stem.find(:wildcard)
  var rarest: Place? = none, fewest = 0
  for depth in first_wildcard + 1..stem.size {
    if stem[depth] is :wildcard { continue }
    place = Place { depth, segment: stem[depth] }
    count = @count_at(place)
    if rarest is none or count < fewest { (rarest, fewest) = (place, count) }
  }

  rarest
}

pub fn LiteralIndex.count_at(self, place: Place) -> Size {
  if @stems.groups.get(place) is some(group) { group.values.size } else { 0 }
}

pub fn LiteralIndex.listed_at(self, place: Place) -> List<V> {
  claim every value: V { result.has(value) == @has(place, value) }

  if @stems.groups.get(place) is some(group) { group.values.keys() } else { [] }
}
