// Finds a trie's nodes by the literal that leads to them and its depth, whatever comes before it. A
// trie can only do that by trying every branch.

import ./multimap { MultiMap }
import ./pattern { Segment }

// V is whatever identifies a node.
pub type LiteralIndex<V: Key + Copy + Owned> { nodes: MultiMap<Place, V> }

pub data Place { depth: Int, segment: Segment }

// Where one of a stem's literals is, and how many nodes it leads to at that depth.
pub data Shortcut { depth: Int, count: Size }

pub fn LiteralIndex.new() -> LiteralIndex<V> {
  claim every place: Place, value: V { not result.has(place, value) }

  LiteralIndex { nodes: MultiMap.new() }
}

pub spec fn LiteralIndex.has(self, place: Place, value: V) -> Bool { @nodes.has(place, value) }

// A first segment is left out, since a trie finds that.
pub fn Place.is_listed(self) -> Bool { @depth > 0 and @segment is :literal(_) }

// Notes that the segment at a place leads to a node.
pub fn LiteralIndex.add(edit self, place: Place, value: V) {
  claim every p: Place, v: V {
    @has(p, v) == ((p == place and v == value and place.is_listed()) or (old self).has(p, v))
  }

  if place.is_listed() { @nodes.add(place, value) }
}

pub fn LiteralIndex.remove(edit self, place: Place, value: V) {
  claim every p: Place, v: V {
    @has(p, v) == (not (p == place and v == value and place.is_listed()) and (old self).has(p, v))
  }

  if place.is_listed() { @nodes.remove(place, value) }
}

// For each of a stem's wildcards, returns the later literal that leads to the fewest nodes. A tie
// goes to the last, which skips the most.
pub fn LiteralIndex.shortcuts(self, stem: [Segment]) -> List<Shortcut?> {
  claim result.size == stem.size
  claim every at, shortcut in result { is_ahead(shortcut, stem, at) }

  var shortcuts = List<Shortcut?>.filled(stem.size, none), rarest: Shortcut? = none
  first_wildcard = stem.find(:wildcard) else return shortcuts
  for depth in reverse first_wildcard..stem.size {
    invariant is_ahead(rarest, stem, depth - 1)

    if stem[depth] is :wildcard {
      shortcuts[depth] = rarest
    } else {
      count = @nodes.count_of(Place { depth, segment: stem[depth] })
      if rarest is some(later) and later.count <= count { continue }
      rarest = Shortcut { depth, count }
    }
  }

  shortcuts
}

// Whether a shortcut, if there is one, goes to a literal that comes after this position.
pub spec fn is_ahead(shortcut: Shortcut?, stem: [Segment], at: Int) -> Bool {
  if shortcut is some(to) {
    at < to.depth and stem.get(to.depth) is some(:literal(_))
  } else {
    true
  }
}

// Returns the nodes that the literal at this place leads to.
pub fn LiteralIndex.listed_at(self, place: Place) -> List<V> {
  claim every value: V { result.has(value) == @has(place, value) }

  @nodes.values_of(place)
}
