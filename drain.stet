// Learns the fixed wording and variable slots in a stream of messages, by the Drain method.

pub module

must only panic explicitly
must terminate

part settings, saving, proofs/drain

import ./counter { increment }
import ./layout
import ./limit
import ./matching { Word }
import ./recency { Recency }
import ./save_format { Save, SavedCluster }
import ./template
import ./tree { NodeId, NodePath, Tree }

pub type Template = template.Template
pub type Token = template.Token
pub type Origin = template.Origin
pub type Parameters = template.Parameters
pub type FillError = template.FillError
pub type LoadError = save_format.LoadError

// A ready-made `is_variable`, which marks most numbers, dates, addresses and ids.
pub fn has_digit(word: Str) -> Bool {
  claim result == any byte in word.bytes { '0' <= byte <= '9' }

  layout.has_digit(word)
}

// A group of messages, with a template that fits them all.
pub data Cluster { template: Template, count: Int }

// What a message did to its cluster's template. Unless it's `unchanged`, the template is one that
// hasn't been returned before.
pub type Change = created | widened | unchanged

// One message, as the miner understood it. It owns all that's needed to get the message back.
// `evicted` is the cluster that made way for a new one, with its last template and count.
pub data Mined { template: Template, parameters: Parameters, change: Change, evicted: Cluster? }

// The cluster that a message would join, as it stands now. There are only `parameters` if its
// template fits the message without being widened.
pub data Found { cluster: Cluster, parameters: Parameters? }

// `latest_message` is the position in the stream of the cluster's latest message. Only their order
// matters, so a load numbers them again from 1.
type Entry { cluster: Cluster, leaf: NodeId, latest_message: Int }

pub type Miner {
  pub readonly settings: Settings,
  pub readonly messages_seen: Int = 0,
  pub readonly evicted_clusters: Int = 0,

  // The total of the evicted clusters' counts.
  pub readonly evicted_messages: Int = 0,

  live: Map<Int, Entry> = Map(),
  tree: Tree,
  recency: Recency,
  next_id: Int = 1,
}
  claim total_count(@live) + @evicted_messages == @messages_seen
  claim every id, entry in @live { id < @next_id and entry.cluster.template.cluster_id == id }
  claim @evicted_messages >= 0 and every _, entry in @live { entry.cluster.count >= 1 }
  claim @live.size <= @settings.max_clusters

  // These are the rest of what a load checks, so that it doesn't refuse a real miner's save.
  claim @next_id == @live.size + @evicted_clusters + 1
  claim 0 <= @evicted_clusters <= @evicted_messages
    and (@evicted_clusters == 0) == (@evicted_messages == 0)
  claim every id, entry in @live {
    id >= 1 and save_format.is_reachable(entry.cluster.template, entry.cluster.count)
  }

  // The tree and the eviction order have just the live clusters, and every node leads to one.
  claim tree_agrees(@tree, @live)
  claim every id: NodeId { not @tree.is_dead_end(id) }
  claim order_agrees(@recency, @live) and @recency.capacity() == @settings.max_clusters

  // No live template has a marked word in its wording.
  claim every _, entry in @live {
    has_no_marked_word(entry.cluster.template.tokens.value, @settings)
  }

  // The tree has claims of its own, that it keeps to these limits.
  claim @tree.leading_words == @settings.leading_words
  claim @tree.max_branches == @settings.max_branches
  claim @tree.max_leaf_clusters == @settings.max_leaf_clusters
  claim every method {
    identical(@settings, old @settings) and @next_id >= old @next_id
  }

pub fn Miner.new(take settings: Settings = Settings {}) -> Miner uses nothing {
  claim never panics
  claim identical(result.settings, old settings)
  claim every id: Int { result.cluster(id) is none }
  claim result.messages_seen == 0 and result.evicted_messages == 0 and result.evicted_clusters == 0

  Miner {
    tree: Tree.new(settings.leading_words, settings.max_branches, settings.max_leaf_clusters),
    recency: Recency.new(settings.max_clusters),
    settings,
  }
}

// Learns from one message, and returns it as a template and its parameters. It may use no port,
// such as the clock or random numbers, since a replay has to give the same results.
pub fn Miner.add(edit self, message: Str) -> Mined uses nothing {
  claim never panics except [increment]
  claim template.belong_together(result.template.tokens.value, result.parameters)
  claim template.filled(result.template.tokens.value, result.parameters) == message.bytes

  // The template has a token for each word, and a slot for each word that's marked.
  claim result.template.tokens.size == message.bytes.word_list().size
  claim every position, word in message.words().list() {
    if (old @settings).is_variable(word) { result.template.tokens.get(position) is some(:slot(_)) }
  }

  spec id = result.template.cluster_id
  spec marked = marked_words(message, old @settings)

  // A kept word shows in the template, unless it's marked.
  claim every position, word in marked {
    if @settings.kept_words.has(word.text) and not word.is_marked {
      result.template.tokens.get(position) is some(:word(fixed)) and fixed == word.text
    }
  }

  // Widening never costs a template a kept word.
  claim every position, token in (old self).tokens_of(id) {
    if token is :word(fixed) and @settings.kept_words.has(fixed) {
      result.template.tokens.get(position) == token
    }
  }

  // A message only joins a cluster that was live, and at least as similar as the threshold.
  claim if result.change is not :created {
    (old self).cluster(id) is some(was)
      and matching.similarity(was.template.tokens.value, marked) >= @settings.threshold
  }

  // It joins the closest adequate cluster, and only starts a new one if there's none.
  claim if result.change is not :created { (old self).is_adequate(id, marked) }
  claim every other: Int {
    if (old self).is_adequate(other, marked) {
      result.change is not :created and (old self).is_as_close(id, other, marked)
    }
  }

  // The tree never hides a cluster whose template starts with the message's leading words.
  claim every other: Int {
    if (old self).cluster(other) is some(rival)
        and starts_alike(rival.template.tokens.value, marked, @settings.leading_words)
        and (old self).similarity(other, marked) >= @settings.threshold
        and matching.spares_kept_words(rival.template.tokens.value, marked, @settings.kept_words) {
      result.change is not :created and (old self).is_as_close(id, other, marked)
    }
  }

  // A new template has all of the unmarked words, and joining turns just those that differ into
  // slots. So a template fits all of its cluster's messages, and has no slot that it doesn't need.
  claim if result.change is :created {
    matching.is_first(result.template.tokens.value, marked)
  } else {
    matching.is_widening(result.template.tokens.value, (old self).tokens_of(id), marked)
  }

  claim if result.change is not :created {
    (result.change is :unchanged) == matching.accepts_all((old self).tokens_of(id), marked)
  }

  // Unless the threshold is 0, joining never wipes out a template's wording.
  claim if result.change is :widened and @settings.threshold > 0.0 {
    any token in result.template.tokens.value { token is :word(_) }
  }

  // A cluster is only evicted to make room for a new one, in a miner or a leaf that was full.
  claim if result.evicted is not none {
    result.change is :created and (old self).is_full_at(@live[id].leaf)
  }

  // The result tells just what happened to the clusters and the totals.
  claim @is_reported(old self, result.template, result.change, result.evicted)

  parts = layout.split(message)
  words = parts.words.map(text => Word { text, is_marked: @settings.is_variable(text) })
  placed = if @closest(words) is some(id) { @join(id, words) } else { @create(words) }
  Placed { template: chosen, change, evicted } = take placed
  parameters = template.parameters_of(parts, chosen.tokens.value)
  Mined { template: chosen, parameters, change, evicted }
}

// Returns the cluster that `add` would put a message in, or none if it would start a new one. The
// miner learns nothing, and the cluster goes on waiting for a message.
pub fn Miner.look_up(self, message: Str) -> Found? uses nothing {
  claim never panics

  // It finds the closest adequate cluster, as `add` does.
  spec marked = marked_words(message, @settings)
  claim every other: Int {
    if @is_adequate(other, marked) {
      result is some(found) and @is_as_close(found.cluster.template.cluster_id, other, marked)
    }
  }

  claim if result is some(found) {
    @is_adequate(found.cluster.template.cluster_id, marked)
      and identical(@cluster(found.cluster.template.cluster_id), found.cluster)
      and (found.parameters is not none)
        == matching.accepts_all(found.cluster.template.tokens.value, marked)
  }

  claim if result is some(found) and found.parameters is some(parameters) {
    template.belong_together(found.cluster.template.tokens.value, parameters)
      and template.filled(found.cluster.template.tokens.value, parameters) == message.bytes
  }

  parts = layout.split(message)
  words = parts.words.map(text => Word { text, is_marked: @settings.is_variable(text) })
  @preview(try @closest(words), parts, words)
}

fn Miner.preview(self, id: Int, take parts: layout.Layout, words: [Word]) -> Found {
  proved require @live.has(id) and @tokens_of(id).size == words.size == parts.words.size

  cluster = @live[id].cluster
  tokens = cluster.template.tokens.value
  if matching.widened(tokens, words) is not none { return Found { cluster, parameters: none } }
  Found { cluster, parameters: template.parameters_of(parts, tokens) }
}

// Returns a live cluster as it stands now.
pub fn Miner.cluster(self, id: Int) -> Cluster? { (try @live.get(id)).cluster }

// Returns the live clusters, oldest first.
pub fn Miner.clusters(self) -> List<Cluster> {
  claim never panics
  claim result.size == @live.size and result.size <= @settings.max_clusters
  claim every cluster in result { identical(@cluster(cluster.template.cluster_id), cluster) }
  claim result.sum(cluster => cluster.count) + @evicted_messages == @messages_seen

  // They're oldest first, so none is listed twice in place of another.
  claim every i in 1..result.size {
    result[i - 1].template.cluster_id < result[i].template.cluster_id
  }

  @live.map((_, entry) => entry.cluster).sorted_by(cluster => cluster.template.cluster_id)
}

// Returns the most similar cluster that meets the threshold and loses no kept word. A tie goes to
// the one that needs the least widening, and then to the oldest.
fn Miner.closest(self, words: [Word]) -> Int? {
  claim if result is some(id) { @is_adequate(id, words) }
  claim every other: Int {
    if @is_adequate(other, words) { result is some(id) and @is_as_close(id, other, words) }
  }

  var best: (F64, Int, Int)? = none
  leaves = @tree.leaves_matching(words)
  for leaves_done, leaf in leaves {
    invariant if best is some(rank) { @is_rank(rank, words) }
    invariant every other: Int {
      if @is_adequate(other, words) and leaves[..leaves_done].has(@live[other].leaf) {
        best is some(rank) and @is_as_close(rank.2, other, words)
      }
    }

    ids = @tree.cluster_ids(leaf)
    for ids_done, id in ids {
      invariant if best is some(rank) { @is_rank(rank, words) }
      invariant every other: Int {
        if @is_adequate(other, words)
            and (leaves[..leaves_done].has(@live[other].leaf) or ids[..ids_done].has(other)) {
          best is some(rank) and @is_as_close(rank.2, other, words)
        }
      }

      tokens = @live[id].cluster.template.tokens.value
      fit = matching.fit(tokens, words)
      if fit.similarity < @settings.threshold { continue }
      rank = (-fit.similarity, fit.changes, id)
      if best is some(best_rank) and best_rank < rank { continue }
      if matching.loses_kept_word(tokens, words, @settings.kept_words) { continue }
      best = rank
    }
  }

  (try best).2
}

// Where a message went, and what that did to the clusters.
type Placed { template: Template, change: Change, evicted: Cluster? = none }

fn Miner.join(edit self, id: Int, words: [Word]) -> Placed {
  proved require @is_adequate(id, words)
  proved require every word in words { word.is_marked == @settings.is_variable(word.text) }
  claim result.template.cluster_id == id and result.change is not :created
  claim result.evicted is none
  claim @is_reported(old self, result.template, result.change, result.evicted)
  claim matching.accepts_all(result.template.tokens.value, words)
  claim matching.is_widening(result.template.tokens.value, (old self).tokens_of(id), words)
  claim (result.change is :unchanged) == matching.accepts_all((old self).tokens_of(id), words)
  claim if result.change is :widened and @settings.threshold > 0.0 {
    any token in result.template.tokens.value { token is :word(_) }
  }

  @recency.touch(id)
  edit entry = @live[id]
  increment(edit @messages_seen)
  entry.latest_message = @messages_seen
  edit cluster = entry.cluster
  increment(edit cluster.count)
  tokens = matching.widened(cluster.template.tokens.value, words)
    else return Placed { template: cluster.template, change: :unchanged }

  cluster.template.tokens = Frozen.of(tokens)
  increment(edit cluster.template.version)
  Placed { template: cluster.template, change: :widened }
}

fn Miner.create(edit self, words: [Word]) -> Placed {
  proved require every word in words { word.is_marked == @settings.is_variable(word.text) }
  proved require every word in words { layout.is_one_word(word.text.bytes) }
  claim matching.accepts_all(result.template.tokens.value, words)
  claim matching.is_first(result.template.tokens.value, words)
  claim result.change is :created
  claim @is_reported(old self, result.template, result.change, result.evicted)
  claim if result.evicted is not none {
    (old self).is_full_at(@live[result.template.cluster_id].leaf)
  }

  leaf = @tree.grow_leaf(words)
  proof empty_nodes_are_ignored(old @tree, @tree, @live)
  evicted = make_room(edit @live, edit @tree, edit @recency, leaf)
  if evicted is some(entry) {
    increment(edit @evicted_clusters)
    prove total_count(@live) >= 0 and entry.cluster.count >= 1
    @evicted_messages += entry.cluster.count
  }

  tokens = Frozen.of(matching.first_tokens(words))
  prove has_no_marked_word(tokens.value, @settings)
  first = Template { cluster_id: @next_id, version: 1, tokens }
  cluster = Cluster { template: first, count: 1 }
  increment(edit @messages_seen)
  spec unfiled = @tree
  spec others = @live
  @live[@next_id] = Entry { cluster, leaf, latest_message: @messages_seen }
  @tree.file(leaf, @next_id)
  proof filing_keeps_agreement(unfiled, others, @tree, @live, @next_id)
  @recency.add(@next_id)
  increment(edit @next_id)

  // This comes last, since the new cluster's leaf may be the one that was emptied.
  if evicted is some(entry) {
    spec unpruned = @tree
    @tree.prune(entry.leaf)
    proof empty_nodes_are_ignored(@tree, unpruned, @live)
  }

  Placed { template: first, change: :created, evicted: evicted?.cluster }
}

// Evicts a cluster if there's no room for another in this leaf, or in the miner. One is enough,
// since room in the leaf is also room in the miner.
//
// It takes the miner's parts, because a whole miner has to keep all of its claims, and this is
// called in the middle of a change.
fn make_room(
  edit live: Map<Int, Entry>,
  edit tree: Tree,
  edit recency: Recency,
  leaf: NodeId,
) -> Entry? {
  proved require tree.has_node(leaf) and tree_agrees(tree, live) and order_agrees(recency, live)
  proved require every id, entry in live { entry.cluster.template.cluster_id == id }
  claim tree_agrees(tree, live) and order_agrees(recency, live)
  claim tree.has_no_new_dead_end_but(result?.leaf, old tree)
  claim every id: NodeId { tree.path_of(id) == (old tree).path_of(id) }
  claim total_count(live) + (result?.cluster.count else 0) == total_count(old live)
  claim if result is some(entry) { tree.has_node(entry.leaf) }
  claim every id: Int {
    if id == result?.cluster.template.cluster_id {
      identical(result, (old live).get(id)) and not live.has(id)
    } else {
      identical(live.get(id), (old live).get(id))
    }
  }

  claim tree.has_room(leaf) and live.size < recency.capacity()
  claim live.size == old live.size - Int(result is not none)
  claim (result is none) == ((old tree).has_room(leaf) and old live.size < recency.capacity())

  neighbors = tree.cluster_ids(leaf)
  id = if neighbors.size >= tree.max_leaf_clusters {
    stalest = neighbors.min_by(id => live[id].latest_message) else never
    recency.remove(stalest)
    stalest
  } else if recency.is_full() {
    recency.pop_stalest()
  } else {
    return none
  }

  entry = live.swap_remove(id) else never
  tree.unfile(entry.leaf, id)
  entry
}

// The tree has at most one path's worth of nodes for each cluster that the miner may hold.
internal proof fn tree_is_bounded(miner: Miner) {
  claim miner.tree.node_count() <= miner.settings.max_clusters * (miner.settings.leading_words + 1)

  tree.size_is_bounded(miner.tree)
}

// The limit on a leaf holds of the live clusters that have its path, and not just of its list.
internal proof fn leaves_are_bounded(miner: Miner, leaf: NodeId) {
  spec neighbors = miner.live.entry_list()
    .filter(pair => miner.tree.path_of(pair.value.leaf) == miner.tree.path_of(leaf))
  claim neighbors.size <= miner.settings.max_leaf_clusters

  prove every pair in neighbors { pair.value.leaf == leaf } by {
    tree.paths_are_unique(miner.tree, pair.value.leaf, leaf)
  }

  pigeonhole(neighbors, pair => pair.key, miner.tree.ids_in(leaf))
}

// Whether these are the only differences from the miner as it was one message ago.
spec fn Miner.is_reported(
  self,
  before: Miner,
  chosen: Template,
  change: Change,
  evicted: Cluster?,
) -> Bool {
  @reports_template(before, chosen, change)
    and @leaves_others_alone(before, chosen.cluster_id, evicted)
    and @messages_seen == before.messages_seen + 1
    and @evicted_messages == before.evicted_messages + (evicted?.count else 0)
    and @evicted_clusters == before.evicted_clusters + Int(evicted is not none)
}

// The template is its cluster's current one, and `change` says how it came about.
spec fn Miner.reports_template(self, before: Miner, chosen: Template, change: Change) -> Bool {
  id = chosen.cluster_id
  @cluster(id) is some(now) and identical(now.template, chosen) and match change {
    :created => not before.has_used(id) and chosen.version == 1
    :widened => before.cluster(id) is some(was) and chosen.version == was.template.version + 1
    :unchanged => before.cluster(id) is some(was) and identical(chosen, was.template)
  }
}

// Every cluster but this one is as it was, unless it's the one that's reported as evicted.
spec fn Miner.leaves_others_alone(self, before: Miner, id: Int, evicted: Cluster?) -> Bool {
  every other: Int {
    if other == evicted?.template.cluster_id {
      identical(evicted, before.cluster(other)) and @cluster(other) is none
    } else {
      other == id or identical(@cluster(other), before.cluster(other))
    }
  }
}

// Whether a new cluster in this leaf would break one of the two limits on clusters.
spec fn Miner.is_full_at(self, leaf: NodeId) -> Bool {
  @live.size >= @settings.max_clusters or @tree.ids_in(leaf).size >= @settings.max_leaf_clusters
}

spec fn has_no_marked_word(tokens: [Token], settings: Settings) -> Bool {
  every token in tokens {
    if token is :word(word) { not settings.is_variable(word) }
  }
}

spec fn total_count(live: Map<Int, Entry>) -> Int {
  live.values().sum(entry => entry.cluster.count)
}

// Each live cluster is listed in a leaf that suits its template, and nothing else is listed.
spec fn tree_agrees(tree: Tree, live: Map<Int, Entry>) -> Bool {
  tree.listed_count() <= live.size
    and (every id, entry in live {
      tree.ids_in(entry.leaf).has(id)
        and tree.path_of(entry.leaf) is some(path)
        and path_suits(path, entry.cluster.template.tokens.value, tree.leading_words)
    })
    and every leaf: NodeId {
      every id in tree.ids_in(leaf) { live.get(id) is some(entry) and entry.leaf == leaf }
    }
}

// The path is for the template's length, and each key in it is a wildcard or the fixed word.
spec fn path_suits(path: NodePath, tokens: [Token], leading_words: Int) -> Bool {
  path.word_count == tokens.size and save_format.keys_fit(path.keys, tokens, leading_words)
}

// The eviction order has each live cluster, and nothing else.
spec fn order_agrees(recency: Recency, live: Map<Int, Entry>) -> Bool {
  recency.size() == live.size and every id: Int { recency.has(id) == live.has(id) }
}

// Whether this cluster is live, is in a leaf whose path fits the message, meets the threshold, and
// can take the message without losing a kept word.
spec fn Miner.is_adequate(self, id: Int, words: [Word]) -> Bool {
  @live.get(id) is some(entry)
    and @tree.is_leaf_for(entry.leaf, words)
    and @similarity(id, words) >= @settings.threshold
    and matching.spares_kept_words(@tokens_of(id), words, @settings.kept_words)
}

// Whether the template has the message's length, and has its first few words as fixed ones.
spec fn starts_alike(tokens: [Token], words: [Word], count: Int) -> Bool {
  tokens.size == words.size
    and every i in 0..min(count, words.size) { tokens[i] is :word(word) and word == words[i].text }
}

// Whether the first cluster is the other, or is to be chosen before it.
spec fn Miner.is_as_close(self, id: Int, other: Int, words: [Word]) -> Bool {
  if @similarity(id, words) != @similarity(other, words) {
    @similarity(id, words) > @similarity(other, words)
  } else if @change_count(id, words) != @change_count(other, words) {
    @change_count(id, words) < @change_count(other, words)
  } else {
    id <= other
  }
}

// Whether this is what `closest` sorts an adequate cluster by.
spec fn Miner.is_rank(self, rank: (F64, Int, Int), words: [Word]) -> Bool {
  (dissimilarity, changes, id) = rank
  @is_adequate(id, words)
    and dissimilarity == -@similarity(id, words)
    and changes == @change_count(id, words)
}

spec fn Miner.similarity(self, id: Int, words: [Word]) -> F64 {
  matching.similarity(@tokens_of(id), words)
}

spec fn Miner.change_count(self, id: Int, words: [Word]) -> Int {
  matching.change_count(@tokens_of(id), words)
}

spec fn Miner.tokens_of(self, id: Int) -> [Token] {
  if @live.get(id) is some(entry) { entry.cluster.template.tokens.value } else { [] }
}

// A message's words, as std splits them and the user's function marks them.
spec fn marked_words(message: Str, settings: Settings) -> [Word] {
  message.words().list().map(text => Word { text, is_marked: settings.is_variable(text) })
}

// Whether this id is behind the miner, so that no new cluster will get it.
internal spec fn Miner.has_used(self, id: Int) -> Bool { id < @next_id }
