// Learns the fixed wording and variable slots in a stream of messages, by the Drain method.
//
// This file has every call. The settings are in settings.stet, and the work is done in miner/.

pub module

must only panic explicitly
must terminate

part settings, miner/choice, miner/learning, miner/eviction, miner/specs
part miner/saving, miner/loading, miner/rebuilding, proofs/drain

import ./counter { increment }
import ./layout
import ./limit
import ./matching { Word }
import ./recency { Recency }
import ./save_format { Save, SavedCluster }
import ./template
import ./tree { NodeId, NodePath, Tree }

pub type Template = template.Template
pub type Token = template.Token
pub type Origin = template.Origin
pub type Parameters = template.Parameters
pub type FillError = template.FillError
pub type LoadError = save_format.LoadError

// A ready-made `is_variable`, which marks most numbers, dates, addresses and ids.
pub fn has_digit(word: Str) -> Bool {
  claim result == any byte in word.bytes { '0' <= byte <= '9' }

  layout.has_digit(word)
}

// A group of messages, with a template that fits them all.
pub data Cluster { template: Template, count: Int }

// What a message did to its cluster's template. Unless it's `unchanged`, the template is one that
// hasn't been returned before.
pub type Change = created | widened | unchanged

// One message, as the miner understood it. It owns all that's needed to get the message back.
// `evicted` is the cluster that made way for a new one, with its last template and count.
pub data Mined { template: Template, parameters: Parameters, change: Change, evicted: Cluster? }

// The cluster that a message would join, as it stands now. There are only `parameters` if its
// template fits the message without being widened.
pub data Found { cluster: Cluster, parameters: Parameters? }

// A live cluster. The lower its `freshness`, the longer it has waited for a message, and the number
// means nothing else.
//
// That's the same order as the miner's `recency`, and speed needs both. `recency` finds the stalest
// of all the clusters without a search, but can't compare two of them. `freshness` can, so it finds
// the stalest in one leaf, and sorts a save. Whatever changes one has to change the other.
type Entry { cluster: Cluster, leaf: NodeId, freshness: Int }

pub type Miner {
  pub readonly settings: Settings,
  pub readonly messages_seen: Int = 0,
  pub readonly evicted_clusters: Int = 0,

  // The total of the evicted clusters' counts.
  pub readonly evicted_messages: Int = 0,

  live: Map<Int, Entry> = Map(),
  tree: Tree,
  recency: Recency,
  next_id: Int = 1,
}
  claim total_count(@live) + @evicted_messages == @messages_seen
  claim every id, entry in @live { id < @next_id and entry.cluster.template.cluster_id == id }
  claim @evicted_messages >= 0 and every _, entry in @live { entry.cluster.count >= 1 }
  claim @live.size <= @settings.max_clusters

  // These are the rest of what a load checks, so that it doesn't refuse a real miner's save.
  claim @next_id == @live.size + @evicted_clusters + 1
  claim 0 <= @evicted_clusters <= @evicted_messages
    and (@evicted_clusters == 0) == (@evicted_messages == 0)
  claim every id, entry in @live {
    id >= 1 and save_format.is_reachable(entry.cluster.template, entry.cluster.count)
  }

  // The tree and the eviction order have just the live clusters, and every node leads to one.
  claim tree_agrees(@tree, @live)
  claim every id: NodeId { not @tree.is_dead_end(id) }
  claim order_agrees(@recency, @live) and @recency.capacity() == @settings.max_clusters

  // No live template has a marked word in its wording.
  claim every _, entry in @live {
    has_no_marked_word(entry.cluster.template.tokens.value, @settings)
  }

  // The tree has claims of its own, that it keeps to these limits.
  claim @tree.leading_words == @settings.leading_words
  claim @tree.max_branches == @settings.max_branches
  claim @tree.max_leaf_clusters == @settings.max_leaf_clusters
  claim every method {
    identical(@settings, old @settings) and @next_id >= old @next_id
  }

pub fn Miner.new(take settings: Settings = Settings {}) -> Miner uses nothing {
  claim never panics
  claim identical(result.settings, old settings)
  claim every id: Int { result.cluster(id) is none }
  claim result.messages_seen == 0 and result.evicted_messages == 0 and result.evicted_clusters == 0

  Miner {
    tree: Tree.new(settings.leading_words, settings.max_branches, settings.max_leaf_clusters),
    recency: Recency.new(settings.max_clusters),
    settings,
  }
}

// Learns from one message, and returns it as a template and its parameters. It may use no port,
// such as the clock or random numbers, since a replay has to give the same results.
pub fn Miner.add(edit self, message: Str) -> Mined uses nothing {
  claim never panics except [increment]
  claim template.belong_together(result.template.tokens.value, result.parameters)
  claim template.filled(result.template.tokens.value, result.parameters) == message.bytes

  // The template has a token for each word, and a slot for each word that's marked.
  claim result.template.tokens.size == message.bytes.word_list().size
  claim every position, word in message.words().list() {
    if (old @settings).is_variable(word) { result.template.tokens.get(position) is some(:slot(_)) }
  }

  spec id = result.template.cluster_id
  spec marked = marked_words(message, old @settings)

  // A kept word shows in the template, unless it's marked.
  claim every position, word in marked {
    if @settings.kept_words.has(word.text) and not word.is_marked {
      result.template.tokens.get(position) is some(:word(fixed)) and fixed == word.text
    }
  }

  // Widening never costs a template a kept word.
  claim every position, token in (old self).tokens_of(id) {
    if token is :word(fixed) and @settings.kept_words.has(fixed) {
      result.template.tokens.get(position) == token
    }
  }

  // A message only joins a cluster that was live, and at least as similar as the threshold.
  claim if result.change is not :created {
    (old self).cluster(id) is some(was)
      and matching.similarity(was.template.tokens.value, marked) >= @settings.threshold
  }

  // It joins the closest adequate cluster, and only starts a new one if there's none.
  claim if result.change is not :created { (old self).is_adequate(id, marked) }
  claim every other: Int {
    if (old self).is_adequate(other, marked) {
      result.change is not :created and (old self).is_as_close(id, other, marked)
    }
  }

  // The tree never hides a cluster whose template starts with the message's leading words.
  claim every other: Int {
    if (old self).cluster(other) is some(rival)
        and starts_alike(rival.template.tokens.value, marked, @settings.leading_words)
        and (old self).similarity(other, marked) >= @settings.threshold
        and matching.spares_kept_words(rival.template.tokens.value, marked, @settings.kept_words) {
      result.change is not :created and (old self).is_as_close(id, other, marked)
    }
  }

  // A new template has all of the unmarked words, and joining turns just those that differ into
  // slots. So a template fits all of its cluster's messages, and has no slot that it doesn't need.
  claim if result.change is :created {
    matching.is_first(result.template.tokens.value, marked)
  } else {
    matching.is_widening(result.template.tokens.value, (old self).tokens_of(id), marked)
  }

  claim if result.change is not :created {
    (result.change is :unchanged) == matching.accepts_all((old self).tokens_of(id), marked)
  }

  // Unless the threshold is 0, joining never wipes out a template's wording.
  claim if result.change is :widened and @settings.threshold > 0.0 {
    any token in result.template.tokens.value { token is :word(_) }
  }

  // A cluster is only evicted to make room for a new one, in a miner or a leaf that was full.
  claim if result.evicted is not none {
    result.change is :created and (old self).is_full_at(@live[id].leaf)
  }

  // The result tells just what happened to the clusters and the totals.
  claim @is_reported(old self, result.template, result.change, result.evicted)

  (parts, words) = split_and_mark(message, @settings)
  if @closest(words) is some(id) {
    (joined, change) = @join(id, words)
    parameters = template.parameters_of(parts, joined.tokens.value)
    return Mined { template: joined, parameters, change, evicted: none }
  }

  (first, evicted) = @create(words)
  parameters = template.parameters_of(parts, first.tokens.value)
  Mined { template: first, parameters, change: :created, evicted }
}

// Returns the cluster that `add` would put a message in, or none if it would start a new one. The
// miner learns nothing, and the cluster goes on waiting for a message.
pub fn Miner.look_up(self, message: Str) -> Found? uses nothing {
  claim never panics

  // It finds the closest adequate cluster, as `add` does.
  spec marked = marked_words(message, @settings)
  claim every other: Int {
    if @is_adequate(other, marked) {
      result is some(found) and @is_as_close(found.cluster.template.cluster_id, other, marked)
    }
  }

  claim if result is some(found) {
    @is_adequate(found.cluster.template.cluster_id, marked)
      and identical(@cluster(found.cluster.template.cluster_id), found.cluster)
      and (found.parameters is not none)
        == matching.accepts_all(found.cluster.template.tokens.value, marked)
  }

  claim if result is some(found) and found.parameters is some(parameters) {
    template.belong_together(found.cluster.template.tokens.value, parameters)
      and template.filled(found.cluster.template.tokens.value, parameters) == message.bytes
  }

  (parts, words) = split_and_mark(message, @settings)
  @preview(try @closest(words), parts, words)
}

// Returns a live cluster as it stands now.
pub fn Miner.cluster(self, id: Int) -> Cluster? { (try @live.get(id)).cluster }

// Returns the live clusters, oldest first.
pub fn Miner.clusters(self) -> List<Cluster> {
  claim never panics
  claim result.size == @live.size and result.size <= @settings.max_clusters
  claim every cluster in result { identical(@cluster(cluster.template.cluster_id), cluster) }
  claim result.sum(cluster => cluster.count) + @evicted_messages == @messages_seen

  // They're oldest first, so none is listed twice in place of another.
  claim every i in 1..result.size {
    result[i - 1].template.cluster_id < result[i].template.cluster_id
  }

  @live.map((_, entry) => entry.cluster).sorted_by(cluster => cluster.template.cluster_id)
}

// Returns all that the miner has learned, for `Miner.load_json`.
pub fn Miner.save_json(self) -> Text uses nothing {
  claim never panics
  claim identical(Save.from_json(result), @to_save())

  @to_save().to_json()
}

// The same in less space, for `Miner.load_bytes`.
pub fn Miner.save_bytes(self) -> List<u8> uses nothing {
  claim never panics
  claim identical(Save.from_bytes(result), @to_save())

  @to_save().to_bytes()
}

// A miner that carries on from a save. `evicted` has the clusters that its limits had no room for,
// and the first has waited longest for a message.
pub data Loaded { miner: Miner, evicted: List<Cluster> }

// Loads what `save_json` returned. A save can't hold the marking function, so the settings have no
// default. They may differ from the saved miner's, apart from `leading_words` and `max_branches`.
pub fn Miner.load_json(saved: [u8], take settings: Settings) -> Loaded fails LoadError
    uses nothing {
  claim never panics except [increment]
  claim if succeeds { identical(result.miner.settings, old settings) }
  claim if succeeds { result.is_made_from(Save.from_json(saved)) }
  claim if succeeds { result.miner.has_room_to_count() }

  load(Save.from_json(saved), settings)
}

// The same for what `save_bytes` returned.
pub fn Miner.load_bytes(saved: [u8], take settings: Settings) -> Loaded fails LoadError
    uses nothing {
  claim never panics except [increment]
  claim if succeeds { identical(result.miner.settings, old settings) }
  claim if succeeds { result.is_made_from(Save.from_bytes(saved)) }
  claim if succeeds { result.miner.has_room_to_count() }

  load(Save.from_bytes(saved), settings)
}
