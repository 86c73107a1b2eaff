// A tree of nested codes: the industries, or the regions.
part proofs/hierarchy

import ./input { InputError }

// A node is known by its position in `Hierarchy.nodes`.
pub data Node { code: Text, name: Text, parent: Size?, has_parts: Bool }

// The top comes first, and each node is followed by all that's inside it.
pub type Hierarchy { pub readonly nodes: List<Node> = [], positions: Map<Text, Size> = Map() }
  claim every at, node in @nodes {
    if node.parent is some(parent) { parent < at and @nodes[parent].has_parts }
  }
  claim every _, at in @positions { at < @nodes.size }

pub fn Hierarchy.find(self, code: Str) -> Size? { @positions.get(code) }

pub spec fn Hierarchy.is_parent(self, parent: Size, node: Size) -> Bool {
  node < @nodes.size and @nodes[node].parent == parent
}

pub spec fn Hierarchy.is_finest(self, node: Size) -> Bool {
  node < @nodes.size and not @nodes[node].has_parts
}

// Whether `node` is `outer`, or is nested in it at any depth.
pub spec fn Hierarchy.is_within(self, node: Size, outer: Size) -> Bool {
  decreases node
  claim if result { outer <= node }

  node == outer
    or (node < @nodes.size and @nodes[node].parent is some(parent) and @is_within(parent, outer))
}

// Returns the node, its parent, and so on up to the top.
pub fn Hierarchy.lineage(self, node: Size) -> List<Size> {
  claim every outer: Size {
    result.count(each => each == outer) == if @is_within(node, outer) { 1 } else { 0 }
  }

  var lineage: List<Size> = [node], last = node
  while @nodes[last].parent is some(parent) {
    invariant every outer: Size {
      lineage.count(each => each == outer)
        == if outer >= last and @is_within(node, outer) { 1 } else { 0 }
    }

    invariant every outer: Size {
      if outer <= last { @is_within(node, outer) == @is_within(last, outer) }
    }

    lineage.push(parent)
    last = parent
  }

  lineage
}

// The parent has to have been added already.
fn Hierarchy.add(edit self, entry: Entry) {
  node = Node { code: entry.code, name: entry.name, parent: @find(entry.parent), has_parts: false }
  if node.parent is some(parent) { @nodes[parent].has_parts = true }
  @positions[entry.code] = @nodes.size
  @nodes.push(node)
}

// A row of the file.
data Entry { line: Int, code: Text, parent: Text, name: Text }

fn Entry.error(self, message: Str) -> InputError { InputError { line: @line, message } }

fn read_entries(text: Str) -> List<Entry> {
  var entries = List<Entry>(), codes = Set<Text>()
  input.for_each_row(text, ["code", "parent", "name"], row => {
    [code, parent, name] = row.cells else panic("a row has the columns that were asked for")
    if code.is_empty() { fail row.error("the code is blank") }
    if not codes.add(code) { fail row.error("the code \"{code}\" is listed twice") }
    entries.push(Entry { line: row.line, code, parent, name })
  })

  for entry in entries {
    if not entry.parent.is_empty() and not codes.has(entry.parent) {
      fail entry.error("the parent \"{entry.parent}\" isn't listed")
    }
  }

  entries
}

fn find_top(entries: [Entry]) -> Entry {
  tops = entries.filter(entry => entry.parent.is_empty())
  match tops {
    [top] => top
    [first, second, ..] =>
      fail second.error("only one code may have no parent, and \"{first.code}\" has none")
    [] => fail InputError { line: 1, message: "one code, the overall total, has to have no parent" }
  }
}

// Reads a file with the columns code, parent and name. Its rows may come in any order, and the
// parts of a node keep the order that they have there.
pub fn parse(text: Str) -> Hierarchy {
  entries = read_entries(text)
  var parts = Map<Text, List<Entry>>()
  for entry in entries { parts.get_or_insert(entry.parent, []).push(entry) }

  var tree = Hierarchy {}, waiting: List<Entry> = [find_top(entries)]
  while waiting.pop() is some(entry) {
    tree.add(entry)
    if parts.get(entry.code) is some(inside) { waiting.append(inside.reversed()) }
  }

  if entries.first_where(entry => tree.find(entry.code) is none) is some(stray) {
    fail stray.error("the parents of \"{stray.code}\" go round in a circle")
  }

  tree
}
