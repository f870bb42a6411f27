// Builds a miner from a save that has passed the checks in loading.stet.

part of drain

// Returns none if a node has more branches than its limit.
//
// Like `preview`, this has to stay a function of its own, with its `proved require`. Inside `load`,
// its guards would be refused by an importer's release (slow/importer.sh).
fn rebuild(saved: Save, take settings: Settings) -> Loaded? {
  proved require saved.is_sound() and suits(settings, saved)
  claim if result is some(loaded) {
    identical(loaded.miner.settings, old settings) and loaded.is_made_from(saved)
  }

  var tree = Tree.new(settings.leading_words, settings.max_branches, settings.max_leaf_clusters)
  refiled = try refile(saved.clusters, edit tree, settings.max_clusters)
  Refiled { live, evicted, leaves } = take refiled

  // Pruning waits until the whole tree has grown, so that a lower limit can't hide a node that has
  // too many branches.
  spec unpruned = tree
  tree.prune_all(leaves)
  proof empty_nodes_are_ignored(tree, unpruned, live)

  prove total_count(live) >= 0 and every cluster in evicted { cluster.count >= 1 }
  prove 0 <= evicted.sum(cluster => cluster.count) <= saved.messages_seen
  miner = Miner {
    messages_seen: saved.messages_seen,
    evicted_clusters: saved.evicted_clusters + evicted.size,
    evicted_messages: saved.evicted_messages + evicted.sum(cluster => cluster.count),
    recency: Recency.of(live.keys().reversed(), settings.max_clusters),
    next_id: saved.next_id,
    settings,
    live,
    tree,
  }

  Loaded { miner, evicted: evicted.reversed() }
}

// The clusters that found room and those that didn't, each freshest first, and all of their leaves.
type Refiled { live: Map<Int, Entry>, evicted: List<Cluster>, leaves: List<NodeId> }

// Files the clusters in an empty tree. The freshest get the room first, which keeps the same ones
// as cutting each leaf down to its limit would, and then the whole miner.
fn refile(clusters: [SavedCluster], edit tree: Tree, max_clusters: Limit) -> Refiled? {
  proved require tree.listed_count() == 0 and every id: NodeId { not tree.has_node(id) }
  proved require clusters.all_distinct(each => each.template.cluster_id)
  proved require every each in clusters {
    save_format.keys_fit(each.keys, each.template.tokens.value, tree.leading_words)
  }

  claim tree.leading_words == old tree.leading_words and tree.max_branches == old tree.max_branches
  claim tree.max_leaf_clusters == old tree.max_leaf_clusters
  claim if result is some(refiled) {
    tree_agrees(tree, refiled.live)
      and refiled.live.size <= max_clusters
      and shares_out(clusters, 0, refiled.live, refiled.evicted)
      and keeps_saved_order(clusters, refiled.live)
      and every id: NodeId {
        if tree.is_dead_end(id) { refiled.leaves.has(id) }
      }
  }

  var live = Map<Int, Entry>(), evicted = List<Cluster>(), leaves = List<NodeId>()
  for position, each in reverse clusters {
    invariant tree.leading_words == old tree.leading_words
      and tree.max_branches == old tree.max_branches
    invariant tree.max_leaf_clusters == old tree.max_leaf_clusters
    invariant tree_agrees(tree, live) and live.size <= max_clusters
    invariant shares_out(clusters, position, live, evicted) and keeps_saved_order(clusters, live)
    invariant every id: NodeId {
      if tree.is_dead_end(id) { leaves.has(id) }
    }

    spec ungrown = tree
    leaf = try tree.regrow(each.template.tokens.size, each.keys)
    proof empty_nodes_are_ignored(ungrown, tree, live)
    leaves.push(leaf)
    id = each.template.cluster_id
    cluster = Cluster { template: each.template, count: each.count }
    if live.size < max_clusters and tree.cluster_ids(leaf).size < tree.max_leaf_clusters {
      spec unfiled = tree
      spec others = live

      // A sound save has no more clusters than messages, so any later message is fresher than this.
      live[id] = Entry { cluster, leaf, freshness: position + 1 }
      tree.file(leaf, id)
      proof filing_keeps_agreement(unfiled, others, tree, live, id)
    } else {
      evicted.push(cluster)
    }
  }

  Refiled { live, evicted, leaves }
}

// Whether the saved clusters from this position on are just the live and the evicted ones.
spec fn shares_out(
  clusters: [SavedCluster],
  from: Int,
  live: Map<Int, Entry>,
  evicted: [Cluster],
) -> Bool {
  0 <= from <= clusters.size
    and live.size + evicted.size == clusters.size - from
    and total_count(live) + evicted.sum(cluster => cluster.count)
      == clusters[from..].sum(each => each.count)
    and (every id, entry in live {
      entry.cluster.template.cluster_id == id
        and any i in from..clusters.size { is_saved_as(entry.cluster, clusters[i]) }
    })
    and (every cluster in evicted {
      not live.has(cluster.template.cluster_id)
        and any i in from..clusters.size { is_saved_as(cluster, clusters[i]) }
    })
    and every i in from..clusters.size {
      live.has(clusters[i].template.cluster_id)
        or any cluster in evicted { is_saved_as(cluster, clusters[i]) }
    }
}

// Whether the live clusters are numbered in the save's order, from 1 for the stalest.
spec fn keeps_saved_order(clusters: [SavedCluster], live: Map<Int, Entry>) -> Bool {
  every position, each in clusters {
    if live.get(each.template.cluster_id) is some(entry) { entry.freshness == position + 1 }
  }
}
