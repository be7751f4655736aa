// Gathers marks into the separate figures of a sheet, by the boxes around them.
import graph
import ./geometry { Box, units_per_mm }
import ./marks { Mark }

// Boxes that are this close, both across and up, belong to one figure.
const reach = 3 * units_per_mm

// Finds the boxes that overlap another without looking at them all. The leaves are the second half
// of `nodes`, and each node n before them is the box around nodes 2n and 2n + 1. The root is 1.
type Tree { nodes: List<Box?> }

fn Tree.new(leaves: [Box]) -> Tree {
  var tree = Tree { nodes: List.filled(2 * leaves.size, none) }
  for leaf, box in leaves { tree.nodes[leaves.size + leaf] = box }
  for node in reverse 1..leaves.size { tree.refit(node) }
  tree
}

fn Tree.leaf_count(self) -> Size { @nodes.size / 2 }

fn Tree.refit(edit self, node: Size) {
  @nodes[node] = match (@nodes[2 * node], @nodes[2 * node + 1]) {
    (some(a), some(b)) => a.joined(b)
    (a, b) => a else b
  }
}

fn Tree.put(edit self, leaf: Size, box: Box) {
  var node = @leaf_count() + leaf
  @nodes[node] = box
  while node > 1 {
    node /= 2
    @refit(node)
  }
}

// Moves the leaves below `node` that overlap `area` from the tree to `removed`.
fn Tree.remove(edit self, area: Box, edit removed: List<(Size, Box)>, node: Size = 1) {
  box = @nodes[node] else return
  if not box.overlaps(area) { return }
  if node >= @leaf_count() {
    removed.push((node - @leaf_count(), box))
    @nodes[node] = none
  } else {
    @remove(area, edit removed, 2 * node)
    @remove(area, edit removed, 2 * node + 1)
    @refit(node)
  }
}

// Interleaves the bits of a box's middle, so that sorting keeps neighbors together in the tree.
fn z_order(box: Box) -> Int {
  x = (box.left + box.right) / 2 + (1 << 23)
  y = (box.bottom + box.top) / 2 + (1 << 23)
  var key = 0
  for bit in reverse 0..24 { key = 4 * key + 2 * ((x >> bit) & 1) + ((y >> bit) & 1) }
  key
}

// Joins marks, and then their groups, until no two groups' boxes are within reach of each other.
// The groups, and the marks in each, keep the order of `all`.
pub fn of(take all: List<Mark>) -> List<List<Mark>> {
  var leaves = List.filled_by(all.size, index => (z_order(all[index].box), index))
  leaves.sort_by_int(leaf => leaf.0)
  var tree = Tree(leaves.map(leaf => all[leaf.1].box)), sets = graph.UnionFind.new()
  for seed in 0..leaves.size {
    var box = tree.nodes[leaves.size + seed] else continue
    loop {
      var removed = List<(Size, Box)>()
      tree.remove(box.grown(reach, reach), edit removed)
      if removed.is_empty() { break }
      for (leaf, other) in removed {
        box = box.joined(other)
        _ = sets.union(leaves[seed].1, leaves[leaf].1)
      }
    }

    // A later group may still grow to reach this one.
    tree.put(seed, box)
  }

  var by_root = Map<Size, List<Mark>>()
  for index, mark in take all { by_root.get_or_insert(sets.find(index), []).push(mark) }
  by_root.values()
}
