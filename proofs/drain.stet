// The lemmas about a miner.

part of drain

// The tree has at most one path's worth of nodes for each cluster that the miner may hold.
internal proof fn tree_is_bounded(miner: Miner) {
  claim miner.tree.node_count() <= miner.settings.max_clusters * (miner.settings.leading_words + 1)

  tree.size_is_bounded(miner.tree)
}

// The limit on a leaf holds of the live clusters that have its path, and not just of its list.
internal proof fn leaves_are_bounded(miner: Miner, leaf: NodeId) {
  spec neighbors = miner.live.entry_list()
    .filter(pair => miner.tree.path_of(pair.value.leaf) == miner.tree.path_of(leaf))
  claim neighbors.size <= miner.settings.max_leaf_clusters

  prove every pair in neighbors { pair.value.leaf == leaf } by {
    tree.paths_are_unique(miner.tree, pair.value.leaf, leaf)
  }

  pigeonhole(neighbors, pair => pair.key, miner.tree.ids_in(leaf))
}

// Growing or pruning the tree doesn't change whether it agrees with the live clusters.
proof fn empty_nodes_are_ignored(smaller: Tree, larger: Tree, live: Map<Int, Entry>) {
  require larger.has_grown_from(smaller), larger.leading_words == smaller.leading_words
  claim tree_agrees(smaller, live) == tree_agrees(larger, live)
}

// They still agree once a new cluster is both live and listed in a leaf that suits it.
proof fn filing_keeps_agreement(
  tree_before: Tree,
  live_before: Map<Int, Entry>,
  tree: Tree,
  live: Map<Int, Entry>,
  id: Int,
) {
  require tree_agrees(tree_before, live_before), tree.leading_words == tree_before.leading_words
  require not live_before.has(id), live.has(id), live.size == live_before.size + 1
  require every other: Int {
    other == id or identical(live.get(other), live_before.get(other))
  }

  require tree.differs_only_in_ids(tree_before, live[id].leaf)
  require tree.ids_in(live[id].leaf) == tree_before.ids_in(live[id].leaf) + [id]
  require tree.listed_count() == tree_before.listed_count() + 1
  require tree.path_of(live[id].leaf) is some(path)
    and path_suits(path, live[id].cluster.template.tokens.value, tree.leading_words)
  claim tree_agrees(tree, live)
}

// What a save says of one miner, and a load takes from that save, ties the two miners together.
internal proof fn nothing_is_lost_between(miner: Miner, saved: Save, loaded: Loaded) {
  require miner.is_described_by(saved), loaded.is_made_from(saved)
  claim loaded.carries_on(miner)

  prove every cluster in loaded.evicted {
    any other in loaded.evicted.reversed() { identical(other, cluster) }
  }

  prove every cluster in loaded.evicted.reversed() {
    any other in loaded.evicted { identical(other, cluster) }
  }
}
