// Saves a miner, and loads it again.

part of drain

// Returns all that the miner has learned, for `Miner.load_json`.
pub fn Miner.save_json(self) -> Text uses nothing { @to_save().to_json() }

// The same in less space, for `Miner.load_bytes`.
pub fn Miner.save_bytes(self) -> List<u8> uses nothing { @to_save().to_bytes() }

fn Miner.to_save(self) -> Save {
  clusters = @live.values().sorted_by(entry => entry.latest_message).map(entry => SavedCluster {
    template: entry.cluster.template,
    count: entry.cluster.count,
    keys: @tree.keys_to(entry.leaf),
  })

  Save {
    leading_words: @settings.leading_words,
    max_branches: @settings.max_branches,
    messages_seen: @messages_seen,
    evicted_clusters: @evicted_clusters,
    evicted_messages: @evicted_messages,
    next_id: @next_id,
    clusters,
  }
}
