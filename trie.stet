// A set of patterns, filed by their stems so that related ones can be found without trying them
// all.

import idmap { Id, IdMap }
import ./pattern { Pattern, Segment }

// The nodes are linked by ids, and walked a level at a time, so that no topic or pattern is deep
// enough to overflow the stack.
pub type Trie { nodes: IdMap<Node>, root: Id<Node> }

// The segments on the way to a node spell a stem, and it holds the patterns that have that stem.
type Node {
  children: Map<Segment, Id<Node>> = Map(),
  without_remainder: Pattern? = none,
  with_remainder: Pattern? = none,
}

fn Node.get(self, has_remainder: Bool) -> read Pattern? {
  if has_remainder { @with_remainder } else { @without_remainder }
}

fn Node.put(edit self, has_remainder: Bool, take pattern: Pattern?) {
  if has_remainder { @with_remainder = pattern } else { @without_remainder = pattern }
}

fn Node.is_unused(self) -> Bool {
  @children.is_empty() and @without_remainder is none and @with_remainder is none
}

pub fn Trie.new() -> Trie {
  var nodes = IdMap<Node>.new()
  root = nodes.add(Node {})
  Trie { nodes, root }
}

pub fn Trie.add(edit self, pattern: Pattern) {
  var id = @root
  for segment in pattern.stem.value {
    id = @nodes.at(id).children.get(segment) else @add_child(id, segment)
  }

  @nodes.at(id).put(pattern.has_remainder, pattern)
}

fn Trie.add_child(edit self, parent: Id<Node>, segment: Segment) -> Id<Node> {
  child = @nodes.add(Node {})
  @nodes.at(parent).children[segment] = child
  child
}

// Removes a pattern if it's filed, along with the nodes that only it needed.
pub fn Trie.remove(edit self, pattern: Pattern) {
  var id = @root, ancestors = List<Id<Node>>()
  for segment in pattern.stem.value {
    ancestors.push(id)
    id = @nodes.at(id).children.get(segment) else return
  }

  @nodes.at(id).put(pattern.has_remainder, none)
  for depth, parent in reverse ancestors {
    if not @nodes.at(id).is_unused() { return }
    @remove_child(parent, pattern.stem[depth], id)
    id = parent
  }
}

fn Trie.remove_child(edit self, parent: Id<Node>, segment: Segment, child: Id<Node>) {
  @nodes.at(parent).children.swap_remove(segment)
  _ = @nodes.remove(child)
}

// Returns the patterns that cover this one, which is among them if it's filed. Those with longer
// stems come first, then one without a remainder, and then the one whose literals are further left.
pub fn Trie.patterns_covering(self, narrow: Pattern) -> List<Pattern> {
  // The search finds them in the opposite order.
  var found = List<Pattern>(), level: List<Id<Node>> = [@root]
  for segment in narrow.stem.value {
    @collect(level, has_remainder: true, edit found)
    level = @children_covering(level, segment)
  }

  @collect(level, has_remainder: true, edit found)
  if not narrow.has_remainder { @collect(level, has_remainder: false, edit found) }
  found.reverse()
  found
}

fn Trie.children_covering(self, level: [Id<Node>], segment: Segment) -> List<Id<Node>> {
  var next = List<Id<Node>>()
  for id in level {
    children = @nodes.at(id).children
    if children.get(:wildcard) is some(child) { next.push(child) }
    if segment is :literal(_) and children.get(segment) is some(child) { next.push(child) }
  }

  next
}

// Returns the patterns that this one covers, which is among them if it's filed.
pub fn Trie.patterns_covered_by(self, wide: Pattern) -> List<Pattern> {
  var found = List<Pattern>(), level: List<Id<Node>> = [@root]
  for segment in wide.stem.value { level = @children_covered_by(level, segment) }

  if not wide.has_remainder {
    @collect(level, has_remainder: false, edit found)
    return found
  }

  while not level.is_empty() {
    @collect(level, has_remainder: true, edit found)
    @collect(level, has_remainder: false, edit found)
    level = @children_covered_by(level, :wildcard)
  }

  found
}

fn Trie.children_covered_by(self, level: [Id<Node>], segment: Segment) -> List<Id<Node>> {
  var next = List<Id<Node>>()
  for id in level {
    children = @nodes.at(id).children
    match segment {
      :wildcard => for _, child in children { next.push(child) }
      :literal(_) => if children.get(segment) is some(child) { next.push(child) }
    }
  }

  next
}

// Adds the patterns that these nodes hold, either with a remainder or without one.
fn Trie.collect(self, level: [Id<Node>], has_remainder: Bool, edit found: List<Pattern>) {
  for id in level {
    if @nodes.at(id).get(has_remainder) is some(pattern) { found.push(pattern) }
  }
}
