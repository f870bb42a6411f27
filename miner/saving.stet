// Describes a miner as a `Save`, for save_format.stet to write.

part of drain

internal fn Miner.to_save(self) -> Save {
  claim result.is_sound() and suits(@settings, result) and @is_described_by(result)

  entries = @live.values().sorted_by(entry => entry.freshness)
  proof permutation_sum(entries, @live.values(), entry => entry.cluster.count)
  prove @live.values().all_distinct(entry => entry.cluster.template.cluster_id)
  prove entries.all_distinct(entry => entry.cluster.template.cluster_id)
  prove every entry in entries {
    identical(@live.get(entry.cluster.template.cluster_id), entry)
  }

  var clusters = List<SavedCluster>()
  for done, entry in entries {
    invariant clusters.size == done
    invariant clusters.sum(each => each.count) == entries[..done].sum(each => each.cluster.count)
    invariant every i, each in clusters {
      is_saved_as(entries[i].cluster, each)
        and save_format.keys_fit(each.keys, each.template.tokens.value, @settings.leading_words)
    }

    cluster = entry.cluster
    clusters.push(SavedCluster {
      template: cluster.template,
      count: cluster.count,
      keys: @tree.keys_to(entry.leaf),
    })
  }

  Save {
    leading_words: @settings.leading_words,
    max_branches: @settings.max_branches,
    messages_seen: @messages_seen,
    evicted_clusters: @evicted_clusters,
    evicted_messages: @evicted_messages,
    next_id: @next_id,
    clusters,
  }
}

spec fn is_saved_as(cluster: Cluster, saved: SavedCluster) -> Bool {
  identical(cluster.template, saved.template) and cluster.count == saved.count
}

// Whether the save has the miner's totals and just its live clusters.
spec fn Miner.is_described_by(self, saved: Save) -> Bool {
  saved.messages_seen == @messages_seen
    and saved.evicted_clusters == @evicted_clusters
    and saved.evicted_messages == @evicted_messages
    and saved.next_id == @next_id
    and (every each in saved.clusters {
      @cluster(each.template.cluster_id) is some(cluster) and is_saved_as(cluster, each)
    })
    and every id, _ in @live {
      any each in saved.clusters { each.template.cluster_id == id }
    }
}
