// The lemmas about a tree.

part of tree

// No two nodes have the same path, so clusters that are filed under the same keys share one leaf.
pub proof fn paths_are_unique(tree: Tree, a: NodeId, b: NodeId) {
  require tree.has_node(a), tree.path_of(a) == tree.path_of(b)
  decreases tree.path_of(a)?.keys.size else 0
  claim a == b

  if tree.nodes[a].link is :branch(above_a, _) | :wildcard(above_a)
      and tree.nodes[b].link is :branch(above_b, _) | :wildcard(above_b) {
    paths_are_unique(tree, above_a, above_b)
  }
}

// A tree with no dead ends has at most one path's worth of nodes for each cluster.
pub proof fn size_is_bounded(tree: Tree) {
  require every id: NodeId { not tree.is_dead_end(id) }
  claim tree.node_count() <= tree.listed_count() * (tree.leading_words + 1)

  each_node_is_paid_for(tree.nodes.values(), tree.leading_words)
}

// A message gets to a node just if it gets to its parent, and its next word fits the link.
proof fn one_level_down(tree: Tree, id: NodeId, words: [Word], depth: Int) {
  require 0 <= depth < words.size
  claim tree.leads_to(id, words, depth + 1)
    == (tree.parent_by(id, words[depth]) is some(parent) and tree.leads_to(parent, words, depth))
}

// Every node is below the root for its length.
proof fn has_root(tree: Tree, id: NodeId) {
  decreases tree.path_of(id)?.keys.size else 0
  claim if tree.path_of(id) is some(path) { tree.roots.has(path.word_count) }

  if tree.nodes.get(id) is some(node) {
    if node.link is :branch(parent, _) | :wildcard(parent) { has_root(tree, parent) }
  }
}

// A node costs one more than its level, and a child or a cluster of its own pays at least that.
proof fn each_node_is_paid_for(nodes: [Node], last_level: Int) {
  require every node in nodes {
    node.path.keys.size <= last_level and node.child_count() + node.cluster_ids.size > 0
  }

  claim nodes.size + nodes.sum(node => node.path.keys.size)
    <= nodes.sum(node => node.child_count() * (node.path.keys.size + 1))
      + nodes.sum(node => node.cluster_ids.size) * (last_level + 1)

  if nodes.last() is some(node) { each_node_is_paid_for(nodes[..nodes.size - 1], last_level) }
}
