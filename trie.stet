// A set of patterns, filed by their stems so that related ones can be found without trying them
// all.

// These aren't in proofs/, since a hub that trusts the package isn't given what's there.
part lemmas/trie

import idmap { Id, IdMap }
import ./literals { LiteralIndex, Place }
import ./pattern {
  Pattern, Segment, covers_start, covers_up_to, has_earlier_literal, is_cover, is_more_specific,
  is_most_specific_first,
}
import ./peak { Peak }

// The nodes are linked by ids, so that no topic or pattern is deep enough to overflow the stack. A
// search goes down a row at a time, where a row is the nodes that fit it at one depth.
pub type Trie { nodes: IdMap<Node>, root: Id<Node>, by_literal: LiteralIndex<Id<Node>> }
  claim @nodes.has(@root) and @nodes.at(@root).stem.size == 0
  // A child's stem is its parent's with one more segment.
  claim every id: Id<Node>, segment: Segment {
    if @nodes.get(id) is some(node) and node.children.get(segment) is some(child_id) {
      @nodes.get(child_id) is some(child)
        and child.parent == id
        and child.stem == node.stem + [segment]
    }
  }
  // Every node can be reached from the root.
  claim every id: Id<Node> {
    if @nodes.get(id) is some(node) and id != @root {
      node.stem.size > 0
        and node.parent is some(parent_id)
        and @nodes.get(parent_id) is some(parent)
        and parent.children.get(node.stem[node.stem.size - 1]) == id
    }
  }
  // A stem has only one node, and a pattern is only held by that one.
  claim every a: Id<Node>, b: Id<Node> {
    if @nodes.has(a) and @nodes.has(b) and @nodes.at(a).stem == @nodes.at(b).stem { a == b }
  }
  claim every id: Id<Node>, has_remainder: Bool {
    if @nodes.get(id) is some(node) and node.get(has_remainder) is some(pattern) {
      pattern.stem.value == node.stem and pattern.has_remainder == has_remainder
    }
  }
  claim every id: Id<Node> {
    if @nodes.get(id) is some(node) { begins_with(node.example.value, node.stem) }
  }
  // A node is listed under the last segment of its stem, and no other.
  claim every place: Place, id: Id<Node> {
    @by_literal.has(place, id)
      == (place.is_listed()
        and @nodes.get(id) is some(node)
        and node.stem.size == place.depth + 1
        and node.stem[place.depth] == place.segment)
  }

// The segments on the way to a node spell a stem, and it holds the patterns that have that stem.
type Node {
  children: Map<Segment, Id<Node>> = Map(),
  children_peak: Peak = Peak.new(),
  without_remainder: Pattern? = none,
  with_remainder: Pattern? = none,

  // A search that skips to this node hasn't seen the segments on the way, so it reads them here.
  // This is the stem of some pattern here or further down, so it begins with those segments. It's
  // shared with that pattern, since a copy in each node would take room for its length squared.
  example: Frozen<List<Segment>>,
  stem: ProofOnly<List<Segment>> = proof_only([]),
  parent: ProofOnly<Id<Node>?> = proof_only(none),
}

fn Node.get(self, has_remainder: Bool) -> read Pattern? {
  if has_remainder { @with_remainder } else { @without_remainder }
}

fn Node.put(edit self, has_remainder: Bool, take pattern: Pattern?) {
  if has_remainder { @with_remainder = pattern } else { @without_remainder = pattern }
}

fn Node.remove_child(edit self, segment: Segment) {
  @children.swap_remove(segment)
  if @children_peak.should_shrink(@children.size) { @children.shrink_to_fit() }
}

fn Node.is_unused(self) -> Bool {
  @children.is_empty() and @without_remainder is none and @with_remainder is none
}

spec fn begins_with(stem: [Segment], start: [Segment]) -> Bool {
  start.size <= stem.size and stem[..start.size] == start
}

// Whether a pattern is filed.
pub spec fn Trie.has(self, pattern: Pattern) -> Bool {
  opaque

  any id: Id<Node> { @holds(id, pattern) }
}

pub fn Trie.new() -> Trie {
  claim every pattern: Pattern { not result.has(pattern) }

  var nodes = IdMap<Node>.new()
  root = nodes.add(Node { example: Frozen.of([]) })
  Trie { nodes, root, by_literal: LiteralIndex.new() }
}

pub fn Trie.add(edit self, pattern: Pattern) {
  claim every other: Pattern { @has(other) == (other == pattern or (old self).has(other)) }

  var id = @root
  for depth, segment in pattern.stem.value {
    invariant @nodes.has(id) and @nodes.at(id).stem == pattern.stem[..depth]

    id = @nodes.at(id).children.get(segment) else @add_child(id, pattern, depth)
  }

  @put(id, pattern, is_filed: true)
}

// Files a pattern in the node for its stem, or takes it out.
fn Trie.put(edit self, id: Id<Node>, pattern: Pattern, is_filed: Bool) {
  proved require @nodes.has(id) and @nodes.at(id).stem == pattern.stem.value
  claim every other: Pattern {
    @has(other) == if other == pattern { is_filed } else { (old self).has(other) }
  }

  claim every other: Id<Node> { @nodes.has(other) == (old @nodes).has(other) }
  claim every other: Id<Node> {
    if @nodes.has(other) { @nodes.at(other).stem == (old @nodes).at(other).stem }
  }

  @nodes.at(id).put(pattern.has_remainder, if is_filed { pattern } else { none })

  // No other node can hold it, since a stem has only one.
  prove every at: Id<Node> {
    if @holds(at, pattern) { at == id }
  }

  prove every at: Id<Node>, other: Pattern {
    other == pattern or @holds(at, other) == (old self).holds(at, other)
  }
}

// Adds the node that a pattern's segment at this depth leads to.
fn Trie.add_child(edit self, parent: Id<Node>, pattern: Pattern, depth: Int) -> Id<Node> {
  proved require 0 <= depth < pattern.stem.size and @is_at(parent, pattern.stem[..depth])
  proved require not @nodes.at(parent).children.has(pattern.stem[depth])
  claim @is_at(result, pattern.stem[..depth + 1])
  claim every other: Pattern { @has(other) == (old self).has(other) }

  segment = pattern.stem[depth]
  child = @nodes.add(Node {
    example: pattern.stem,
    stem: proof_only(@nodes.at(parent).stem + [segment]),
    parent: proof_only(parent),
  })

  @nodes.at(parent).children[segment] = child
  @by_literal.add(Place { depth, segment }, child)
  prove every id: Id<Node>, other: Pattern { @holds(id, other) == (old self).holds(id, other) }

  child
}

// Removes a pattern if it's filed, along with the nodes that only it needed.
pub fn Trie.remove(edit self, pattern: Pattern) {
  claim every other: Pattern { @has(other) == (other != pattern and (old self).has(other)) }

  var id = @root, ancestors = List<Id<Node>>()
  for depth, segment in pattern.stem.value {
    invariant @is_at(id, pattern.stem[..depth]) and ancestors.size == depth
    invariant every at, ancestor in ancestors { @is_at(ancestor, pattern.stem[..at]) }

    proof @needs_child(id, pattern, depth)
    ancestors.push(id)
    id = @nodes.at(id).children.get(segment) else return
  }

  @put(id, pattern, is_filed: false)
  for depth, parent in reverse ancestors {
    invariant @is_at(id, pattern.stem[..depth])
    invariant every at in 0..depth { @is_at(ancestors[at], pattern.stem[..at]) }

    if @nodes.at(id).is_unused() {
      @remove_child(parent, depth, pattern.stem[depth], id)
    } else {
      @renew_example(id)
    }

    id = parent
  }
}

// A node's example may be the stem of a pattern that was just removed, and would keep that stem in
// memory. This replaces it with the stem of one of the node's own patterns, or else with a child's
// example. So the children's have to be renewed first.
fn Trie.renew_example(edit self, id: Id<Node>) {
  proved require @nodes.has(id) and not @nodes.at(id).is_unused()
  claim every pattern: Pattern { @has(pattern) == (old self).has(pattern) }
  claim every other: Id<Node> {
    if (old @nodes).get(other) is some(node) { @is_at(other, node.stem) }
  }

  node = @nodes.at(id)
  example = if (node.without_remainder else node.with_remainder) is some(pattern) {
    pattern.stem
  } else {
    child = node.children.value_at(0)
    prove node.children.get(node.children.key_at(0)) == child
    prove @nodes.at(child).stem[..node.stem.size] == node.stem
    @nodes.at(child).example
  }

  prove begins_with(example.value, node.stem)
  @nodes.at(id).example = example
}

fn Trie.remove_child(edit self, parent: Id<Node>, depth: Int, segment: Segment, child: Id<Node>) {
  proved require @nodes.has(parent) and @nodes.at(parent).stem.size == depth
  proved require @is_at(child, @nodes.at(parent).stem + [segment]) and @nodes.at(child).is_unused()
  claim every pattern: Pattern { @has(pattern) == (old self).has(pattern) }
  claim every id: Id<Node> {
    if id != child and (old @nodes).get(id) is some(node) { @is_at(id, node.stem) }
  }

  prove @nodes.at(parent).children.get(segment) == child
  @nodes.at(parent).remove_child(segment)
  @by_literal.remove(Place { depth, segment }, child)
  _ = @nodes.remove(child)
  prove every id: Id<Node>, pattern: Pattern {
    @holds(id, pattern) == (old self).holds(id, pattern)
  }
}

// Returns the patterns that cover this one, which is among them if it's filed. Those with longer
// stems come first, then one without a remainder, and then the one whose literals are further left.
pub fn Trie.patterns_covering(self, narrow: Pattern) -> List<Pattern> {
  claim every wide: Pattern { result.has(wide) == (@has(wide) and is_cover(wide, narrow)) }
  claim is_most_specific_first(result)

  // It goes down one row for each segment, and only from the nodes that fit, each of them once.
  claim Trie.children_covering.calls.size == narrow.stem.size
  claim before Trie.children_covering(_, nodes, _) {
    @is_row_covering(nodes, narrow.stem.value, Trie.children_covering.calls.size)
      and nodes.all_distinct(id => id)
  }

  // The search finds them in the opposite order.
  var found = List<Pattern>(), row: List<Id<Node>> = [@root]
  for depth, segment in narrow.stem.value {
    invariant @is_row_covering(row, narrow.stem.value, depth)
    invariant every wide: Pattern {
      found.has(wide) == (@has(wide) and is_cover(wide, narrow) and wide.stem.size < depth)
    }

    invariant @is_in_order(row) and is_most_specific_last(found)
    invariant Trie.children_covering.calls.size == depth

    @collect(row, has_remainder: true, edit found)
    row = @children_covering(row, segment)
  }

  @collect(row, has_remainder: true, edit found)
  if not narrow.has_remainder { @collect(row, has_remainder: false, edit found) }
  found.reverse()
  found
}

// Returns the children whose segments cover this one: each node's wildcard, and then its literal.
fn Trie.children_covering(self, row: [Id<Node>], segment: Segment) -> List<Id<Node>> {
  proved require every id in row { @nodes.has(id) }
  claim every id: Id<Node> {
    result.has(id) == (@step_from(row, id) is some(step) and (step is :wildcard or step == segment))
  }

  claim if @is_in_order(row) { @is_in_order(result) }

  var next = List<Id<Node>>()
  for at, id in row {
    invariant every child: Id<Node> {
      next.has(child)
        == (@step_from(row[..at], child) is some(step) and (step is :wildcard or step == segment))
    }

    invariant if @is_in_order(row) { @is_in_order(next) }
    invariant if @is_in_order(row) {
      every child in next {
        every later in at..row.size { @goes_before(child, row[later]) }
      }
    }

    proof @children_keep_order(id)
    children = @nodes.at(id).children
    if children.get(:wildcard) is some(child) { next.push(child) }
    if segment is :literal(_) and children.get(segment) is some(child) { next.push(child) }
  }

  next
}

// Returns the patterns that this one covers, which is among them if it's filed.
pub fn Trie.patterns_covered_by(self, wide: Pattern) -> List<Pattern> {
  claim every narrow: Pattern {
    result.has(narrow) == (@has(narrow) and is_cover(wide, narrow))
  }

  var found = List<Pattern>(), row = @nodes_covered_by(wide.stem.value)
  if not wide.has_remainder {
    @collect(row, has_remainder: false, edit found)
    return found
  }

  // No trie is as deep as it has nodes. With that bound, a hub's release can see that this ends.
  proof @is_shallower_than_its_size()
  for depth in wide.stem.size..@nodes.size() {
    invariant @is_row_covered_by(row, wide.stem.value, depth)
    invariant every narrow: Pattern {
      found.has(narrow) == (@has(narrow) and is_cover(wide, narrow) and narrow.stem.size < depth)
    }

    if row.is_empty() {
      proof @nothing_below(wide, depth)
      break
    }

    @collect(row, has_remainder: true, edit found)
    @collect(row, has_remainder: false, edit found)
    row = @children_covered_by(row, :wildcard)
  }

  found
}

// Returns the nodes as deep as this stem whose own stems it covers.
fn Trie.nodes_covered_by(self, wide: [Segment]) -> List<Id<Node>> {
  claim @is_row_covered_by(result, wide, wide.size)

  shortcuts = @by_literal.shortcuts(wide)
  var row: List<Id<Node>> = [@root], row_depth = 0

  // After a skip, the row is ahead of the loop, which idles until it has caught up. Only the claims
  // show that a skip goes forward, so a hub's release couldn't see that a `while` on `row_depth`
  // ends.
  for depth, segment in wide {
    invariant depth <= row_depth <= wide.size and @is_row_covered_by(row, wide, row_depth)

    if depth < row_depth { continue }

    // A wildcard leads down every branch. It's quicker to skip to the nodes that a later literal
    // leads to, if there are fewer of those.
    if shortcuts[depth] is some(shortcut) and @has_more_children(row, shortcut.count) {
      row = @skip_to_literal(wide, shortcut.depth)
      row_depth = shortcut.depth + 1
    } else {
      row = @children_covered_by(row, segment)
      row_depth = depth + 1
    }
  }

  row
}

// Whether these nodes have more children between them than the limit.
fn Trie.has_more_children(self, row: [Id<Node>], limit: Size) -> Bool {
  proved require every id in row { @nodes.has(id) }

  var allowance = limit
  for id in row {
    allowance = Size.of(allowance - @nodes.at(id).children.size) else return true
  }

  false
}

// Returns the row that a search for what a stem covers would have just after the literal at this
// depth, without walking the rows above it. It takes the nodes that the literal leads to anywhere
// in the trie, and keeps those whose earlier segments fit.
fn Trie.skip_to_literal(self, wide: [Segment], depth: Int) -> List<Id<Node>> {
  proved require 0 < depth < wide.size and wide[depth] is :literal(_)
  claim @is_row_covered_by(result, wide, depth + 1)

  @by_literal.listed_at(Place { depth, segment: wide[depth] })
    .filter(id => covers_start(wide[..depth], @nodes.at(id).example.value))
}

// Returns the children that a wide pattern's segment covers, which for a wildcard is all of them.
fn Trie.children_covered_by(self, row: [Id<Node>], segment: Segment) -> List<Id<Node>> {
  proved require every id in row { @nodes.has(id) }
  claim every id: Id<Node> {
    result.has(id)
      == (@step_from(row, id) is some(step) and (segment is :wildcard or step == segment))
  }

  var next = List<Id<Node>>()
  for at, id in row {
    invariant every child: Id<Node> {
      next.has(child)
        == (@step_from(row[..at], child) is some(step)
          and (segment is :wildcard or step == segment))
    }

    children = @nodes.at(id).children
    match segment {
      :wildcard => for _, child in children {
        invariant every other: Id<Node> {
          next.has(other)
            == (@step_from(row[..at], other) is not none
              or (@step_from([id], other) is some(step) and not _rest.has(step)))
        }

        next.push(child)
      }
      :literal(_) => if children.get(segment) is some(child) { next.push(child) }
    }
  }

  next
}

// Adds the patterns that these nodes hold, either with a remainder or without one.
fn Trie.collect(self, row: [Id<Node>], has_remainder: Bool, edit found: List<Pattern>) {
  proved require every id in row { @nodes.has(id) }
  claim every pattern: Pattern {
    found.has(pattern)
      == ((old found).has(pattern)
        or (pattern.has_remainder == has_remainder and any id in row { @holds(id, pattern) }))
  }

  spec keeps_order = @can_follow(old found, row, has_remainder)
  claim if keeps_order { is_most_specific_last(found) }

  for at, id in row {
    // What's found is in order, and whatever the rest of the row holds can follow it.
    invariant if keeps_order { is_most_specific_last(found) }
    invariant if keeps_order {
      every earlier in found {
        every later in at..row.size {
          if @nodes.at(row[later]).get(has_remainder) is some(pattern) {
            is_more_specific(pattern, earlier)
          }
        }
      }
    }

    if @nodes.at(id).get(has_remainder) is some(pattern) { found.push(pattern) }
  }
}
