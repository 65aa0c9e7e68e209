// The definitions and lemmas that the trie's proofs use.

part of trie

spec fn Trie.is_at(self, id: Id<Node>, stem: [Segment]) -> Bool {
  @nodes.get(id) is some(node) and node.stem == stem
}

spec fn Trie.holds(self, id: Id<Node>, pattern: Pattern) -> Bool {
  @nodes.get(id) is some(node) and node.get(pattern.has_remainder) == pattern
}

// If a node is a child of one in this row, returns the segment that leads to it.
spec fn Trie.step_from(self, row: [Id<Node>], id: Id<Node>) -> Segment? {
  node = try @nodes.get(id)
  if id != @root and node.parent is some(parent) and row.has(parent) {
    node.stem[node.stem.size - 1]
  } else {
    none
  }
}

// Whether a row has just the nodes at this depth whose stems cover the start of the narrow one.
spec fn Trie.is_row_covering(self, row: [Id<Node>], narrow: [Segment], depth: Int) -> Bool {
  every id: Id<Node> {
    row.has(id)
      == (@nodes.get(id) is some(node)
        and node.stem.size == depth
        and covers_up_to(node.stem, narrow, depth))
  }
}

// Whether a row has just the nodes at this depth whose stems the wide one covers, as far as both
// go.
spec fn Trie.is_row_covered_by(self, row: [Id<Node>], wide: [Segment], depth: Int) -> Bool {
  every id: Id<Node> {
    row.has(id)
      == (@nodes.get(id) is some(node)
        and node.stem.size == depth
        and covers_up_to(wide, node.stem, min(depth, wide.size)))
  }
}

// Whether the search for covering patterns takes one node before another.
spec fn Trie.goes_before(self, a: Id<Node>, b: Id<Node>) -> Bool {
  @nodes.get(a) is some(first)
    and @nodes.get(b) is some(second)
    and has_earlier_literal(second.stem, first.stem)
}

spec fn Trie.is_in_order(self, row: [Id<Node>]) -> Bool {
  every j in 0..row.size {
    every i in 0..j { @goes_before(row[i], row[j]) }
  }
}

spec fn is_most_specific_last(patterns: [Pattern]) -> Bool {
  every j in 0..patterns.size {
    every i in 0..j { is_more_specific(patterns[j], patterns[i]) }
  }
}

// Whether a row's patterns, either with a remainder or without one, are in order and are more
// specific than all that were found so far.
spec fn Trie.can_follow(self, found: [Pattern], row: [Id<Node>], has_remainder: Bool) -> Bool {
  is_most_specific_last(found) and @is_in_order(row) and every id in row {
    @nodes.get(id) is some(node)
      and @nodes.get(row[0]) is some(first)
      and node.stem.size == first.stem.size
      and every earlier in found {
        earlier.stem.size < node.stem.size
          or (earlier.stem.size == node.stem.size and earlier.has_remainder and not has_remainder)
      }
  }
}

// A child goes wherever its parent does, and the wildcard's goes before its siblings.
proof fn Trie.children_keep_order(self, id: Id<Node>) {
  require @nodes.has(id)

  spec children = @nodes.at(id).children
  claim every segment: Segment, other: Id<Node> {
    if children.get(segment) is some(child) {
      (if @goes_before(other, id) { @goes_before(other, child) })
        and (if @goes_before(id, other) { @goes_before(child, other) })
    }
  }

  claim every segment: Segment {
    if segment is :literal(_)
        and children.get(segment) is some(child)
        and children.get(:wildcard) is some(first) {
      @goes_before(first, child)
    }
  }
}

// The way to a node passes through a different one at each depth.
proof fn Trie.is_shallower_than_its_size(self) {
  claim every id: Id<Node> {
    if @nodes.get(id) is some(node) { node.stem.size < @nodes.size() }
  } by {
    if @nodes.has(id) { @has_room_for_ancestors(id) }
  }
}

proof fn Trie.has_room_for_ancestors(self, id: Id<Node>) {
  require @nodes.has(id)
  claim @nodes.at(id).stem.size < @nodes.size()

  spec way = range_list(0, @nodes.at(id).stem.size + 1).map(depth => @ancestor(id, depth))
  pigeonhole_in_range(way, ancestor => @nodes.position_of(ancestor), 0, @nodes.size())
}

// Returns the node at this depth on the way from the root to another.
spec fn Trie.ancestor(self, id: Id<Node>, depth: Int) -> Id<Node> {
  require @nodes.has(id) and 0 <= depth <= @nodes.at(id).stem.size
  decreases @nodes.at(id).stem.size
  claim @is_at(result, @nodes.at(id).stem[..depth])

  node = @nodes.at(id)
  if node.stem.size > depth and node.parent is some(parent) { @ancestor(parent, depth) } else { id }
}

// The way to a filed pattern is never broken.
proof fn Trie.needs_child(self, id: Id<Node>, pattern: Pattern, depth: Int) {
  require 0 <= depth < pattern.stem.size and @is_at(id, pattern.stem[..depth])
  claim if @has(pattern) { @nodes.at(id).children.has(pattern.stem[depth]) }

  prove every home: Id<Node> {
    if @holds(home, pattern) { @nodes.at(id).children.has(pattern.stem[depth]) }
  } by {
    prove @nodes.at(@ancestor(home, depth + 1)).parent == id
  }
}

// Once a row is empty, there's nothing to find further down.
proof fn Trie.nothing_below(self, wide: Pattern, depth: Int) {
  require depth >= wide.stem.size and @is_row_covered_by([], wide.stem.value, depth)
  claim every narrow: Pattern {
    if @has(narrow) and is_cover(wide, narrow) { narrow.stem.size < depth }
  }

  prove every home: Id<Node>, narrow: Pattern {
    if @holds(home, narrow) and is_cover(wide, narrow) { narrow.stem.size < depth }
  } by {
    prove if narrow.stem.size >= depth {
      covers_up_to(wide.stem.value, @nodes.at(@ancestor(home, depth)).stem, wide.stem.size)
    }
  }
}
