// Makes room for a new cluster.

part of drain

// Evicts a cluster if there's no room for another in this leaf, or in the miner. One is enough,
// since room in the leaf is also room in the miner.
//
// It takes the miner's parts, because a whole miner has to keep all of its claims, and this is
// called in the middle of a change.
fn make_room(
  edit live: Map<Int, Entry>,
  edit tree: Tree,
  edit recency: Recency,
  leaf: NodeId,
) -> Entry? {
  proved require tree.has_node(leaf) and tree_agrees(tree, live) and order_agrees(recency, live)
  proved require every id, entry in live { entry.cluster.template.cluster_id == id }
  claim tree_agrees(tree, live) and order_agrees(recency, live)
  claim tree.has_no_new_dead_end_but(result?.leaf, old tree)
  claim every id: NodeId { tree.path_of(id) == (old tree).path_of(id) }
  claim total_count(live) + (result?.cluster.count else 0) == total_count(old live)
  claim if result is some(entry) { tree.has_node(entry.leaf) }
  claim every id: Int {
    if id == result?.cluster.template.cluster_id {
      identical(result, (old live).get(id)) and not live.has(id)
    } else {
      identical(live.get(id), (old live).get(id))
    }
  }

  claim tree.has_room(leaf) and live.size < recency.capacity()
  claim live.size == old live.size - Int(result is not none)
  claim (result is none) == ((old tree).has_room(leaf) and old live.size < recency.capacity())

  neighbors = tree.cluster_ids(leaf)
  id = if neighbors.size >= tree.max_leaf_clusters {
    stalest = neighbors.min_by(id => live[id].freshness) else never
    recency.remove(stalest)
    stalest
  } else if recency.is_full() {
    recency.pop_stalest()
  } else {
    return none
  }

  entry = live.swap_remove(id) else never
  tree.unfile(entry.leaf, id)
  entry
}
