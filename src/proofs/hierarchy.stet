part of hierarchy

pub proof fn Hierarchy.is_within_parent(self, node: Size, part: Size, parent: Size) {
  require @is_within(node, part), @is_parent(parent, part)
  claim @is_within(node, parent)
}

pub proof fn Hierarchy.is_within_one_part(self, node: Size, a: Size, b: Size, parent: Size) {
  require @is_within(node, a), @is_within(node, b), @is_parent(parent, a), @is_parent(parent, b)
  decreases node
  claim a == b

  if node != a and node != b and @nodes[node].parent is some(above) {
    @is_within_one_part(above, a, b, parent)
  }
}

// The part of `outer` that `node` is in.
pub spec fn Hierarchy.part_with(self, node: Size, outer: Size) -> Size {
  decreases node
  claim if node != outer and @is_within(node, outer) {
    @is_within(node, result) and @is_parent(outer, result)
  }

  if node < @nodes.size and @nodes[node].parent is some(parent) and parent != outer {
    @part_with(parent, outer)
  } else {
    node
  }
}
