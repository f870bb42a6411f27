// Saves a miner, and loads it again.

part of drain

// Returns all that the miner has learned, for `Miner.load_json`.
pub fn Miner.save_json(self) -> Text uses nothing { @to_save().to_json() }

// The same in less space, for `Miner.load_bytes`.
pub fn Miner.save_bytes(self) -> List<u8> uses nothing { @to_save().to_bytes() }

// A miner that carries on from a save. `evicted` has the clusters that its limits had no room for,
// and the first has waited longest for a message.
pub data Loaded { miner: Miner, evicted: List<Cluster> }

// Loads what `save_json` returned. A save can't hold the marking function, so the settings have no
// default. They may differ from the saved miner's, apart from `leading_words` and `max_branches`.
pub fn Miner.load_json(saved: [u8], take settings: Settings) -> Loaded fails LoadError
    uses nothing {
  load(Save.from_json(saved), settings)
}

// The same for what `save_bytes` returned.
pub fn Miner.load_bytes(saved: [u8], take settings: Settings) -> Loaded fails LoadError
    uses nothing {
  load(Save.from_bytes(saved), settings)
}

fn Miner.to_save(self) -> Save {
  clusters = @live.values().sorted_by(entry => entry.latest_message).map(entry => SavedCluster {
    template: entry.cluster.template,
    count: entry.cluster.count,
    keys: @tree.keys_to(entry.leaf),
  })

  Save {
    leading_words: @settings.leading_words,
    max_branches: @settings.max_branches,
    messages_seen: @messages_seen,
    evicted_clusters: @evicted_clusters,
    evicted_messages: @evicted_messages,
    next_id: @next_id,
    clusters,
  }
}

fn load(saved: Save, take settings: Settings) -> Loaded fails LoadError {
  saved.check()

  // Only an edit gets a counter this far, and `add` would panic on it.
  if max(saved.messages_seen, saved.next_id) == Int.max_value() { fail :full_counter }
  check_settings(saved, settings)
  var tree = Tree.new(settings.leading_words, settings.max_branches, settings.max_leaf_clusters)
  var live = Map<Int, Entry>(), evicted = List<Cluster>(), leaves = List<NodeId>()

  // The freshest clusters get the room first. That keeps the same ones as cutting each leaf down to
  // its limit would, and then the whole miner.
  for position, each in reverse saved.clusters {
    leaf = tree.regrow(each.template.tokens.size, each.keys) else fail :too_many_branches
    leaves.push(leaf)
    cluster = Cluster { template: each.template, count: each.count }
    if live.size < settings.max_clusters
        and tree.cluster_ids(leaf).size < settings.max_leaf_clusters {
      live[each.template.cluster_id] = Entry { cluster, leaf, latest_message: position + 1 }
      tree.file(leaf, each.template.cluster_id)
    } else {
      evicted.push(cluster)
    }
  }

  // This waits until the whole tree has been grown, so that a lower limit can't hide a node that
  // has too many branches.
  for leaf in leaves {
    if tree.has_node(leaf) { tree.prune(leaf) }
  }

  var recency = Recency.new(settings.max_clusters)
  for id in reverse live.keys() { recency.add(id) }

  miner = Miner {
    settings,
    messages_seen: saved.messages_seen,
    evicted_clusters: saved.evicted_clusters + evicted.size,
    evicted_messages: saved.evicted_messages + evicted.sum(cluster => cluster.count),
    live,
    tree,
    recency,
    next_id: saved.next_id,
  }

  Loaded { miner, evicted: evicted.reversed() }
}

// Fails if the saved tree or templates can't be used with these settings.
fn check_settings(saved: Save, settings: Settings) fails LoadError {
  if settings.leading_words != saved.leading_words {
    fail :different_leading_words(saved.leading_words)
  }

  if settings.max_branches != saved.max_branches {
    fail :different_max_branches(saved.max_branches)
  }

  for cluster in saved.clusters {
    for token in cluster.template.tokens.value {
      if token is :word(word) and settings.is_variable(word) { fail :marked_word(word) }
    }
  }
}
