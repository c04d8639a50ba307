// Named things, each of which may be under another. It holds the regions, where "under" means
// inside, and the tunes, where it means derived from.
import unicode

// A position in a tree. A node's parent always comes before it, so there are no loops.
pub type Node = Size

pub type Tree {
  pub readonly parents: List<Node?> = [],
  names: List<Text> = [],
  // Where each node is in the manager's list, which may have it before its parent.
  lines: List<Int> = [],
  by_key: Map<Text, Node> = Map(),
}
  claim every node in 0..@parents.size {
    if @parents[node] is some(parent) { parent < node }
  }
  claim @names.size == @parents.size and @lines.size == @parents.size
  claim every _, node in @by_key { node < @parents.size }

pub fn Tree.new() -> Tree { Tree {} }

pub fn Tree.add(edit self, name: Str, parent: Node?, line: Int = 0) -> Node {
  require if parent is some(above) { above < @parents.size }

  claim @parents == old @parents + [parent] and result == old @parents.size

  node = @parents.size
  @parents.push(parent)
  @names.push(name)
  @lines.push(line)
  @by_key[unicode.name_key(name)] = node
  node
}

// Ignores case, and spaces at either end.
pub fn Tree.find(self, name: Str) -> Node? {
  claim if result is some(node) { node < @size() }

  @by_key.get(unicode.name_key(name))
}

pub fn Tree.name(self, node: Node) -> Str { @names[node] }

pub fn Tree.line(self, node: Node) -> Int { @lines[node] }

pub fn Tree.size(self) -> Size { @parents.size }

pub fn Tree.nodes_where(self, is_wanted: fn(Node) -> Bool) -> List<Node> {
  var found = List<Node>()
  for node in 0..@size() {
    if is_wanted(node) { found.push(node) }
  }

  found
}

// A node is within itself, and within whatever its parent is within.
pub spec fn is_within(parents: [Node?], node: Int, top: Int) -> Bool {
  decreases max(node, 0)

  if node == top { return true }
  0 <= node < parents.size
    and parents[node] is some(parent)
    and parent < node
    and is_within(parents, parent, top)
}

pub fn Tree.includes(self, top: Node, node: Node) -> Bool {
  claim result == is_within(@parents, node, top)

  var at = node
  while at != top {
    invariant at <= node

    at = @parents[at] else return false
  }

  true
}

pub proof fn ancestors_form_a_line(parents: [Node?], node: Int, a: Int, b: Int) {
  claim if is_within(parents, node, a) and is_within(parents, node, b) {
    is_within(parents, a, b) or is_within(parents, b, a)
  }

  decreases max(node, 0)

  if 0 <= node < parents.size and parents[node] is some(parent) and parent < node {
    ancestors_form_a_line(parents, parent, a, b)
  }
}

pub proof fn within_comes_later(parents: [Node?]) {
  claim every node: Int, top: Int {
    if is_within(parents, node, top) { top <= node }
  } by {
    comes_later(parents, node, top)
  }
}

proof fn comes_later(parents: [Node?], node: Int, top: Int) {
  claim if is_within(parents, node, top) { top <= node }
  decreases max(node, 0)

  if 0 <= node < parents.size and parents[node] is some(parent) and parent < node {
    comes_later(parents, parent, top)
  }
}

pub proof fn within_is_transitive(parents: [Node?]) {
  claim every node: Int, middle: Int, top: Int {
    if is_within(parents, node, middle) and is_within(parents, middle, top) {
      is_within(parents, node, top)
    }
  } by {
    chain(parents, node, middle, top)
  }
}

proof fn chain(parents: [Node?], node: Int, middle: Int, top: Int) {
  claim if is_within(parents, node, middle) and is_within(parents, middle, top) {
    is_within(parents, node, top)
  }

  decreases max(node, 0)

  if 0 <= node < parents.size and parents[node] is some(parent) and parent < node {
    chain(parents, parent, middle, top)
  }
}

pub spec fn root_of(parents: [Node?], node: Int) -> Int {
  decreases max(node, 0)

  if 0 <= node < parents.size and parents[node] is some(parent) and parent < node {
    root_of(parents, parent)
  } else {
    node
  }
}

pub fn Tree.root(self, node: Node) -> Node {
  claim result == root_of(@parents, node)

  var at = node
  while @parents[at] is some(parent) { at = parent }

  at
}

// So comparing roots misses no relative, however distant.
pub proof fn descendants_share_the_root(parents: [Node?], node: Int, ancestor: Int) {
  claim if is_within(parents, node, ancestor) {
    root_of(parents, node) == root_of(parents, ancestor)
  }

  decreases max(node, 0)

  if 0 <= node < parents.size and parents[node] is some(parent) and parent < node {
    descendants_share_the_root(parents, parent, ancestor)
  }
}

pub spec fn is_within_any(parents: [Node?], node: Int, tops: [Node]) -> Bool {
  any top in tops { is_within(parents, node, top) }
}

// Returns `top` and all that's under it, with each node followed by its own descendants.
pub fn Tree.subtree(self, top: Node) -> List<Node> {
  claim every node: Node { result.has(node) == is_within(@parents, node, top) }

  children = @children()
  var found = List<Node>(), pending: List<Node> = [top]
  while pending.pop() is some(node) {
    invariant every other in found { is_within(@parents, other, top) }
    invariant every other in pending { is_within(@parents, other, top) }
    invariant found.has(top) or pending.has(top)
    invariant every child in 0..@size() {
      if @parents[child] is some(parent) and found.has(parent) {
        found.has(child) or pending.has(child)
      }
    }

    found.push(node)
    if children.get(node) is some(below) { pending.extend(below) }
  }

  prove every node: Node {
    if is_within(@parents, node, top) { found.has(node) }
  } by {
    closed_list_has_descendants(@parents, found, node, top)
  }

  found
}

// Returns the children of each node that has any, last first.
fn Tree.children(self) -> Map<Node, List<Node>> {
  claim every child in 0..@size() {
    if @parents[child] is some(above) { result.get(above) is some(below) and below.has(child) }
  }

  claim every above, below in result {
    every child in below { child < @size() and @parents[child] == above }
  }

  var children = Map<Node, List<Node>>()
  for node, parent in reverse @parents {
    invariant every child in node..@size() {
      if @parents[child] is some(above) { children.get(above) is some(below) and below.has(child) }
    }

    invariant every above, below in children {
      every child in below { child < @size() and @parents[child] == above }
    }

    if parent is some(above) { children.get_or_insert(above, []).push(node) }
  }

  children
}

proof fn closed_list_has_descendants(parents: [Node?], nodes: [Node], node: Node, top: Node) {
  require nodes.has(top)
  require every child in 0..parents.size {
    if parents[child] is some(parent) and nodes.has(parent) { nodes.has(child) }
  }

  claim if is_within(parents, node, top) { nodes.has(node) }
  decreases node

  if node < parents.size and parents[node] is some(parent) and parent < node {
    closed_list_has_descendants(parents, nodes, parent, top)
  }
}

// Returns the nodes that aren't under another of them, once each and in the tree's order.
pub fn Tree.outermost(self, nodes: [Node]) -> List<Node> {
  // So the result covers just what `nodes` do.
  claim every node in result { nodes.has(node) }
  claim every node in nodes { is_within_any(@parents, node, result) }

  var is_covered = List.filled(@size(), false), found = List<Node>()
  for at, node in nodes {
    invariant every done in nodes[..at] { done < @size() }

    is_covered[node] = true
  }

  for node, parent in @parents {
    invariant every later in node..@size() { is_covered[later] == nodes.has(later) }
    invariant every done in 0..node {
      if nodes.has(done) { is_covered[done] }
    }

    invariant every done in 0..node {
      if is_covered[done] { is_within_any(@parents, done, found) }
    }

    if parent is some(above) and is_covered[above] {
      is_covered[node] = true
    } else if is_covered[node] {
      found.push(node)
    }
  }

  found
}

// Returns the node's parent, its grandparent and so on.
pub fn Tree.ancestors(self, node: Node) -> List<Node> {
  var found = List<Node>(), at = node
  while @parents[at] is some(parent) {
    found.push(parent)
    at = parent
  }

  found
}
