// Saves a miner, and loads it again.

part of drain

// Returns all that the miner has learned, for `Miner.load_json`.
pub fn Miner.save_json(self) -> Text uses nothing {
  claim never panics
  claim identical(Save.from_json(result), @to_save())

  @to_save().to_json()
}

// The same in less space, for `Miner.load_bytes`.
pub fn Miner.save_bytes(self) -> List<u8> uses nothing {
  claim never panics
  claim identical(Save.from_bytes(result), @to_save())

  @to_save().to_bytes()
}

// A miner that carries on from a save. `evicted` has the clusters that its limits had no room for,
// and the first has waited longest for a message.
pub data Loaded { miner: Miner, evicted: List<Cluster> }

// Loads what `save_json` returned. A save can't hold the marking function, so the settings have no
// default. They may differ from the saved miner's, apart from `leading_words` and `max_branches`.
pub fn Miner.load_json(saved: [u8], take settings: Settings) -> Loaded fails LoadError
    uses nothing {
  claim never panics except [increment]
  claim if succeeds { identical(result.miner.settings, old settings) }
  claim if succeeds { result.is_made_from(Save.from_json(saved)) }
  claim if succeeds { result.miner.has_room_to_count() }

  load(Save.from_json(saved), settings)
}

// The same for what `save_bytes` returned.
pub fn Miner.load_bytes(saved: [u8], take settings: Settings) -> Loaded fails LoadError
    uses nothing {
  claim never panics except [increment]
  claim if succeeds { identical(result.miner.settings, old settings) }
  claim if succeeds { result.is_made_from(Save.from_bytes(saved)) }
  claim if succeeds { result.miner.has_room_to_count() }

  load(Save.from_bytes(saved), settings)
}

internal fn Miner.to_save(self) -> Save {
  claim result.is_sound() and suits(@settings, result) and @is_described_by(result)

  entries = @live.values().sorted_by(entry => entry.latest_message)
  proof permutation_sum(entries, @live.values(), entry => entry.cluster.count)
  prove @live.values().all_distinct(entry => entry.cluster.template.cluster_id)
  prove entries.all_distinct(entry => entry.cluster.template.cluster_id)
  prove every entry in entries {
    identical(@live.get(entry.cluster.template.cluster_id), entry)
  }

  var clusters = List<SavedCluster>()
  for done, entry in entries {
    invariant clusters.size == done
    invariant clusters.sum(each => each.count) == entries[..done].sum(each => each.cluster.count)
    invariant every i, each in clusters {
      is_saved_as(entries[i].cluster, each)
        and save_format.keys_fit(each.keys, each.template.tokens.value, @settings.leading_words)
    }

    cluster = entry.cluster
    clusters.push(SavedCluster {
      template: cluster.template,
      count: cluster.count,
      keys: @tree.keys_to(entry.leaf),
    })
  }

  Save {
    leading_words: @settings.leading_words,
    max_branches: @settings.max_branches,
    messages_seen: @messages_seen,
    evicted_clusters: @evicted_clusters,
    evicted_messages: @evicted_messages,
    next_id: @next_id,
    clusters,
  }
}

// No real stream gets this far, and it leaves most of an Int for the messages that are to come.
const max_saved_messages = 1_000_000_000_000_000_000

fn load(saved: Save, take settings: Settings) -> Loaded fails LoadError {
  claim if succeeds { saved.is_sound() and suits(old settings, saved) }
  claim if succeeds {
    identical(result.miner.settings, old settings) and result.is_made_from(saved)
  }

  claim if saved.messages_seen > 1_000_000_000_000_000_000 {
    fails :full_counter
  } else if saved.is_sound() and suits(old settings, saved) {
    succeeds or fails :too_many_branches
  }

  // This limits the other counters too, since in a sound save none is more than one above it.
  if saved.messages_seen > max_saved_messages { fail :full_counter }
  saved.check()
  check_settings(saved, settings)
  rebuild(saved, settings)
}

fn rebuild(saved: Save, take settings: Settings) -> Loaded fails LoadError {
  proved require saved.is_sound() and suits(settings, saved)
  claim if succeeds {
    identical(result.miner.settings, old settings) and result.is_made_from(saved)
  }

  claim succeeds or fails :too_many_branches

  var tree = Tree.new(settings.leading_words, settings.max_branches, settings.max_leaf_clusters)
  Refiled { live, evicted, leaves } = take refile(saved.clusters, edit tree, settings.max_clusters)

  // Pruning waits until the whole tree has grown, so that a lower limit can't hide a node that has
  // too many branches.
  spec unpruned = tree
  tree.prune_all(leaves)
  proof empty_nodes_are_ignored(tree, unpruned, live)

  prove total_count(live) >= 0 and every cluster in evicted { cluster.count >= 1 }
  prove 0 <= evicted.sum(cluster => cluster.count) <= saved.messages_seen
  miner = Miner {
    messages_seen: saved.messages_seen,
    evicted_clusters: saved.evicted_clusters + evicted.size,
    evicted_messages: saved.evicted_messages + evicted.sum(cluster => cluster.count),
    recency: Recency.of(live.keys().reversed(), settings.max_clusters),
    next_id: saved.next_id,
    settings,
    live,
    tree,
  }

  Loaded { miner, evicted: evicted.reversed() }
}

// The clusters that found room and those that didn't, each freshest first, and all of their leaves.
type Refiled { live: Map<Int, Entry>, evicted: List<Cluster>, leaves: List<NodeId> }

// Files the clusters in an empty tree. The freshest get the room first, which keeps the same ones
// as cutting each leaf down to its limit would, and then the whole miner.
fn refile(clusters: [SavedCluster], edit tree: Tree, max_clusters: Limit) -> Refiled
    fails LoadError {
  proved require tree.listed_count() == 0 and every id: NodeId { not tree.has_node(id) }
  proved require clusters.all_distinct(each => each.template.cluster_id)
  proved require every each in clusters {
    save_format.keys_fit(each.keys, each.template.tokens.value, tree.leading_words)
  }

  claim succeeds or fails :too_many_branches
  claim tree.leading_words == old tree.leading_words and tree.max_branches == old tree.max_branches
  claim tree.max_leaf_clusters == old tree.max_leaf_clusters
  claim if succeeds {
    tree_agrees(tree, result.live)
      and result.live.size <= max_clusters
      and shares_out(clusters, 0, result.live, result.evicted)
      and every id: NodeId {
        if tree.is_dead_end(id) { result.leaves.has(id) }
      }
  }

  var live = Map<Int, Entry>(), evicted = List<Cluster>(), leaves = List<NodeId>()
  for position, each in reverse clusters {
    invariant tree.leading_words == old tree.leading_words
      and tree.max_branches == old tree.max_branches
    invariant tree.max_leaf_clusters == old tree.max_leaf_clusters
    invariant tree_agrees(tree, live) and live.size <= max_clusters
    invariant shares_out(clusters, position, live, evicted)
    invariant every id: NodeId {
      if tree.is_dead_end(id) { leaves.has(id) }
    }

    spec ungrown = tree
    leaf = tree.regrow(each.template.tokens.size, each.keys) else fail :too_many_branches
    proof empty_nodes_are_ignored(ungrown, tree, live)
    leaves.push(leaf)
    id = each.template.cluster_id
    cluster = Cluster { template: each.template, count: each.count }
    if live.size < max_clusters and tree.cluster_ids(leaf).size < tree.max_leaf_clusters {
      spec unfiled = tree
      spec others = live
      live[id] = Entry { cluster, leaf, latest_message: position + 1 }
      tree.file(leaf, id)
      proof filing_keeps_agreement(unfiled, others, tree, live, id)
    } else {
      evicted.push(cluster)
    }
  }

  Refiled { live, evicted, leaves }
}

// Fails if the saved tree or templates can't be used with these settings.
fn check_settings(saved: Save, settings: Settings) fails LoadError {
  claim succeeds == suits(settings, saved)

  if settings.leading_words != saved.leading_words {
    fail :different_leading_words(saved.leading_words)
  }

  if settings.max_branches != saved.max_branches {
    fail :different_max_branches(saved.max_branches)
  }

  for cluster in saved.clusters {
    for token in cluster.template.tokens.value {
      if token is :word(word) and settings.is_variable(word) { fail :marked_word(word) }
    }
  }
}

spec fn suits(settings: Settings, saved: Save) -> Bool {
  settings.leading_words == saved.leading_words
    and settings.max_branches == saved.max_branches
    and every each in saved.clusters { has_no_marked_word(each.template.tokens.value, settings) }
}

// Whether each counter that a load sets has room for more messages than anyone could send. At a
// billion a second, these would take 250 years.
spec fn Miner.has_room_to_count(self) -> Bool {
  most = Int.max_value() - 8_000_000_000_000_000_000
  @messages_seen <= most
    and @evicted_messages <= most
    and @evicted_clusters <= most
    and @next_id <= most
    and every _, entry in @live {
      entry.cluster.count <= most and entry.cluster.template.version <= most
    }
}

// Whether the saved clusters from this position on are just the live and the evicted ones.
spec fn shares_out(
  clusters: [SavedCluster],
  from: Int,
  live: Map<Int, Entry>,
  evicted: [Cluster],
) -> Bool {
  0 <= from <= clusters.size
    and live.size + evicted.size == clusters.size - from
    and total_count(live) + evicted.sum(cluster => cluster.count)
      == clusters[from..].sum(each => each.count)
    and (every id, entry in live {
      from < entry.latest_message <= clusters.size
        and entry.cluster.template.cluster_id == id
        and is_saved_as(entry.cluster, clusters[entry.latest_message - 1])
    })
    and (every cluster in evicted {
      not live.has(cluster.template.cluster_id)
        and any i in from..clusters.size { is_saved_as(cluster, clusters[i]) }
    })
    and every i in from..clusters.size {
      live.has(clusters[i].template.cluster_id)
        or any cluster in evicted { is_saved_as(cluster, clusters[i]) }
    }
}

// Whether the miner has the save's totals and clusters, apart from those that the load evicted.
spec fn Loaded.is_made_from(self, saved: Save) -> Bool {
  @miner.messages_seen == saved.messages_seen
    and @miner.next_id == saved.next_id
    and @miner.evicted_clusters == saved.evicted_clusters + @evicted.size
    and @miner.evicted_messages == saved.evicted_messages + @evicted.sum(cluster => cluster.count)
    and shares_out(saved.clusters, 0, @miner.live, @evicted.reversed())
}

spec fn is_saved_as(cluster: Cluster, saved: SavedCluster) -> Bool {
  identical(cluster.template, saved.template) and cluster.count == saved.count
}

// Whether the save has the miner's totals and just its live clusters.
spec fn Miner.is_described_by(self, saved: Save) -> Bool {
  saved.messages_seen == @messages_seen
    and saved.evicted_clusters == @evicted_clusters
    and saved.evicted_messages == @evicted_messages
    and saved.next_id == @next_id
    and (every each in saved.clusters {
      @cluster(each.template.cluster_id) is some(cluster) and is_saved_as(cluster, each)
    })
    and every id, _ in @live {
      any each in saved.clusters { each.template.cluster_id == id }
    }
}

// Whether the load has this miner's totals and ids, and has kept or returned each of its clusters.
internal spec fn Loaded.carries_on(self, before: Miner) -> Bool {
  @miner.messages_seen == before.messages_seen
    and @miner.evicted_clusters == before.evicted_clusters + @evicted.size
    and @miner.evicted_messages == before.evicted_messages + @evicted.sum(cluster => cluster.count)
    and (every id: Int { @miner.has_used(id) == before.has_used(id) })
    and (every id: Int {
      @miner.cluster(id) is none or identical(@miner.cluster(id), before.cluster(id))
    })
    and (every cluster in @evicted {
      id = cluster.template.cluster_id
      identical(before.cluster(id), cluster) and @miner.cluster(id) is none
    })
    and every id: Int {
      if before.cluster(id) is not none and @miner.cluster(id) is none {
        any cluster in @evicted { cluster.template.cluster_id == id }
      }
    }
}
