// Decides whether a save that has been read may be loaded.

part of drain

// No real stream gets this far, and it leaves most of an Int for the messages that are to come.
const max_saved_messages = 1_000_000_000_000_000_000

fn load(saved: Save, take settings: Settings) -> Loaded fails LoadError {
  claim if succeeds { saved.is_sound() and suits(old settings, saved) }
  claim if succeeds {
    identical(result.miner.settings, old settings) and result.is_made_from(saved)
  }

  claim if saved.messages_seen > 1_000_000_000_000_000_000 {
    fails :full_counter
  } else if saved.is_sound() and suits(old settings, saved) {
    succeeds or fails :too_many_branches
  }

  // This limits the other counters too, since in a sound save none is more than one above it.
  if saved.messages_seen > max_saved_messages { fail :full_counter }
  saved.check()
  check_settings(saved, settings)
  rebuild(saved, settings)
}

// Fails if the saved tree or templates can't be used with these settings.
fn check_settings(saved: Save, settings: Settings) fails LoadError {
  claim succeeds == suits(settings, saved)

  if settings.leading_words != saved.leading_words {
    fail :different_leading_words(saved.leading_words)
  }

  if settings.max_branches != saved.max_branches {
    fail :different_max_branches(saved.max_branches)
  }

  for cluster in saved.clusters {
    for token in cluster.template.tokens.value {
      if token is :word(word) and settings.is_variable(word) { fail :marked_word(word) }
    }
  }
}

spec fn suits(settings: Settings, saved: Save) -> Bool {
  settings.leading_words == saved.leading_words
    and settings.max_branches == saved.max_branches
    and every each in saved.clusters { has_no_marked_word(each.template.tokens.value, settings) }
}

// Whether each counter that a load sets has room for more messages than anyone could send. At a
// billion a second, these would take 250 years.
spec fn Miner.has_room_to_count(self) -> Bool {
  most = Int.max_value() - 8_000_000_000_000_000_000
  @messages_seen <= most
    and @evicted_messages <= most
    and @evicted_clusters <= most
    and @next_id <= most
    and every _, entry in @live {
      entry.cluster.count <= most and entry.cluster.template.version <= most
    }
}

// Whether the miner has the save's totals and clusters, apart from those that the load evicted.
spec fn Loaded.is_made_from(self, saved: Save) -> Bool {
  @miner.messages_seen == saved.messages_seen
    and @miner.next_id == saved.next_id
    and @miner.evicted_clusters == saved.evicted_clusters + @evicted.size
    and @miner.evicted_messages == saved.evicted_messages + @evicted.sum(cluster => cluster.count)
    and shares_out(saved.clusters, 0, @miner.live, @evicted.reversed())
}

// Whether the load has this miner's totals and ids, and has kept or returned each of its clusters.
internal spec fn Loaded.carries_on(self, before: Miner) -> Bool {
  @miner.messages_seen == before.messages_seen
    and @miner.evicted_clusters == before.evicted_clusters + @evicted.size
    and @miner.evicted_messages == before.evicted_messages + @evicted.sum(cluster => cluster.count)
    and (every id: Int { @miner.has_used(id) == before.has_used(id) })
    and (every id: Int {
      @miner.cluster(id) is none or identical(@miner.cluster(id), before.cluster(id))
    })
    and (every cluster in @evicted {
      id = cluster.template.cluster_id
      identical(before.cluster(id), cluster) and @miner.cluster(id) is none
    })
    and every id: Int {
      if before.cluster(id) is not none and @miner.cluster(id) is none {
        any cluster in @evicted { cluster.template.cluster_id == id }
      }
    }
}
