// Decides whether a save that has been read may be loaded.

part of drain

// No real stream gets this far, and it leaves most of an Int for the messages that are to come.
const max_saved_messages = 1_000_000_000_000_000_000

// Every reason to refuse a save is tried here, and the first that applies is the error.
fn load(saved: Save, take settings: Settings) -> Loaded fails LoadError {
  claim if succeeds { saved.is_sound() and suits(old settings, saved) }
  claim if succeeds {
    identical(result.miner.settings, old settings) and result.is_made_from(saved)
  }

  claim if saved.messages_seen > 1_000_000_000_000_000_000 {
    fails :full_counter
  } else if saved.is_sound() and suits(old settings, saved) {
    succeeds or fails :too_many_branches
  }

  // This limits the other counters too, since in a sound save none is more than one above it.
  if saved.messages_seen > max_saved_messages { fail :full_counter }
  check_ids(saved)  // This fails with `unissued_id` or `repeated_id`.
  if not counts_add_up(saved) { fail :wrong_counts }
  if not next_id_follows(saved) { fail :wrong_next_id(saved.next_id) }
  check_clusters(saved)  // This fails with `not_a_word`, `wrong_version` or `misfiled`.
  if settings.leading_words != saved.leading_words {
    fail :different_leading_words(saved.leading_words)
  }

  if settings.max_branches != saved.max_branches {
    fail :different_max_branches(saved.max_branches)
  }

  if first_marked_word(saved, settings) is some(word) { fail :marked_word(word) }

  // A node's branches are only counted as the tree is grown again.
  rebuild(saved, settings) else fail :too_many_branches
}

fn check_ids(saved: Save) fails LoadError {
  claim succeeds
    == (saved.clusters.all_distinct(each => each.template.cluster_id)
      and every each in saved.clusters { 1 <= each.template.cluster_id < saved.next_id })

  var ids = Set<Int>()
  for done, cluster in saved.clusters {
    invariant every id: Int {
      ids.has(id) == any i in 0..done { saved.clusters[i].template.cluster_id == id }
    }

    id = cluster.template.cluster_id
    if not 1 <= id < saved.next_id { fail :unissued_id(id) }
    if ids.has(id) { fail :repeated_id(id) }
    ids.add(id)
  }
}

// Whether every message is in one cluster, live or evicted, and every cluster has a message.
internal fn counts_add_up(saved: Save) -> Bool {
  claim result == saved.has_sound_counts()

  if not 0 <= saved.evicted_clusters <= saved.evicted_messages <= saved.messages_seen {
    return false
  }

  if saved.evicted_clusters == 0 and saved.evicted_messages > 0 { return false }

  // This counts down, since a sum could overflow.
  var left = saved.messages_seen - saved.evicted_messages
  for cluster in saved.clusters {
    if not 1 <= cluster.count <= left { return false }
    left -= cluster.count
  }

  left == 0
}

// Each id went to a cluster that's now live or evicted. With a lower next id, an evicted one's
// would be issued again.
fn next_id_follows(saved: Save) -> Bool {
  proved require 0 <= saved.evicted_clusters <= max_saved_messages

  saved.next_id == saved.clusters.size + saved.evicted_clusters + 1
}

fn check_clusters(saved: Save) fails LoadError {
  claim succeeds == every each in saved.clusters {
    save_format.is_reachable(each.template, each.count)
      and save_format.keys_fit(each.keys, each.template.tokens.value, saved.leading_words)
  }

  for cluster in saved.clusters { check_cluster(cluster, saved.leading_words) }
}

fn check_cluster(cluster: SavedCluster, leading_words: Size) fails LoadError {
  claim succeeds
    == (save_format.is_reachable(cluster.template, cluster.count)
      and save_format.keys_fit(cluster.keys, cluster.template.tokens.value, leading_words))

  id = cluster.template.cluster_id
  tokens = cluster.template.tokens.value
  for token in tokens {
    if token is :word(word) and not layout.is_word(word) { fail :not_a_word(word) }
  }

  // Only a widening makes learned slots, and each one takes a message and makes at least one.
  learned = tokens.count(token => token is :slot(:learned))
  if not min(learned, 1) + 1 <= cluster.template.version <= min(learned + 1, cluster.count) {
    fail :wrong_version(id)
  }

  // Only messages with a branch's word go down it, so that word never becomes a slot.
  if cluster.keys.size != min(leading_words, tokens.size) { fail :misfiled(id) }
  for position, key in cluster.keys {
    text = key else continue
    if tokens[position] != :word(text) or layout.has_digit(text) { fail :misfiled(id) }
  }
}

// Returns the first of the saved templates' fixed words that these settings mark.
fn first_marked_word(saved: Save, settings: Settings) -> Text? {
  claim (result is none)
    == every each in saved.clusters { has_no_marked_word(each.template.tokens.value, settings) }

  for cluster in saved.clusters {
    for token in cluster.template.tokens.value {
      if token is :word(word) and settings.is_variable(word) { return word }
    }
  }

  none
}

spec fn suits(settings: Settings, saved: Save) -> Bool {
  settings.leading_words == saved.leading_words
    and settings.max_branches == saved.max_branches
    and every each in saved.clusters { has_no_marked_word(each.template.tokens.value, settings) }
}

// Whether each counter that a load sets has room for more messages than anyone could send. At a
// billion a second, these would take 250 years.
spec fn Miner.has_room_to_count(self) -> Bool {
  most = Int.max_value() - 8_000_000_000_000_000_000
  @messages_seen <= most
    and @evicted_messages <= most
    and @evicted_clusters <= most
    and @next_id <= most
    and every _, entry in @live {
      entry.cluster.count <= most and entry.cluster.template.version <= most
    }
}

// Whether the miner has the save's totals and clusters, apart from those that the load evicted.
spec fn Loaded.is_made_from(self, saved: Save) -> Bool {
  @miner.messages_seen == saved.messages_seen
    and @miner.next_id == saved.next_id
    and @miner.evicted_clusters == saved.evicted_clusters + @evicted.size
    and @miner.evicted_messages == saved.evicted_messages + @evicted.sum(cluster => cluster.count)
    and shares_out(saved.clusters, 0, @miner.live, @evicted.reversed())
    and keeps_saved_order(saved.clusters, @miner.live)
}

// Whether the load has this miner's totals and ids, and has kept or returned each of its clusters.
internal spec fn Loaded.carries_on(self, before: Miner) -> Bool {
  @miner.messages_seen == before.messages_seen
    and @miner.evicted_clusters == before.evicted_clusters + @evicted.size
    and @miner.evicted_messages == before.evicted_messages + @evicted.sum(cluster => cluster.count)
    and (every id: Int { @miner.has_used(id) == before.has_used(id) })
    and (every id: Int {
      @miner.cluster(id) is none or identical(@miner.cluster(id), before.cluster(id))
    })
    and (every cluster in @evicted {
      id = cluster.template.cluster_id
      identical(before.cluster(id), cluster) and @miner.cluster(id) is none
    })
    and every id: Int {
      if before.cluster(id) is not none and @miner.cluster(id) is none {
        any cluster in @evicted { cluster.template.cluster_id == id }
      }
    }
}
