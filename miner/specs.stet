// The terms that the claims about a miner, adding and looking up are written in. They never run.

part of drain

// Whether these are the only differences from the miner as it was one message ago.
spec fn Miner.is_reported(
  self,
  before: Miner,
  chosen: Template,
  change: Change,
  evicted: Cluster?,
) -> Bool {
  @reports_template(before, chosen, change)
    and @leaves_others_alone(before, chosen.cluster_id, evicted)
    and @messages_seen == before.messages_seen + 1
    and @evicted_messages == before.evicted_messages + (evicted?.count else 0)
    and @evicted_clusters == before.evicted_clusters + Int(evicted is not none)
}

// The template is its cluster's current one, and `change` says how it came about.
spec fn Miner.reports_template(self, before: Miner, chosen: Template, change: Change) -> Bool {
  id = chosen.cluster_id
  @cluster(id) is some(now) and identical(now.template, chosen) and match change {
    :created => not before.has_used(id) and chosen.version == 1
    :widened => before.cluster(id) is some(was) and chosen.version == was.template.version + 1
    :unchanged => before.cluster(id) is some(was) and identical(chosen, was.template)
  }
}

// Every cluster but this one is as it was, unless it's the one that's reported as evicted.
spec fn Miner.leaves_others_alone(self, before: Miner, id: Int, evicted: Cluster?) -> Bool {
  every other: Int {
    if other == evicted?.template.cluster_id {
      identical(evicted, before.cluster(other)) and @cluster(other) is none
    } else {
      other == id or identical(@cluster(other), before.cluster(other))
    }
  }
}

// Whether a new cluster in this leaf would break one of the two limits on clusters.
spec fn Miner.is_full_at(self, leaf: NodeId) -> Bool {
  @live.size >= @settings.max_clusters or @tree.ids_in(leaf).size >= @settings.max_leaf_clusters
}

spec fn has_no_marked_word(tokens: [Token], settings: Settings) -> Bool {
  every token in tokens {
    if token is :word(word) { not settings.is_variable(word) }
  }
}

spec fn total_count(live: Map<Int, Entry>) -> Int {
  live.values().sum(entry => entry.cluster.count)
}

// Each live cluster is listed in a leaf that suits its template, and nothing else is listed.
spec fn tree_agrees(tree: Tree, live: Map<Int, Entry>) -> Bool {
  tree.listed_count() <= live.size
    and (every id, entry in live {
      tree.ids_in(entry.leaf).has(id)
        and tree.path_of(entry.leaf) is some(path)
        and path_suits(path, entry.cluster.template.tokens.value, tree.leading_words)
    })
    and every leaf: NodeId {
      every id in tree.ids_in(leaf) { live.get(id) is some(entry) and entry.leaf == leaf }
    }
}

// The path is for the template's length, and each key in it is a wildcard or the fixed word.
spec fn path_suits(path: NodePath, tokens: [Token], leading_words: Int) -> Bool {
  path.word_count == tokens.size and save_format.keys_fit(path.keys, tokens, leading_words)
}

// The eviction order has each live cluster, and nothing else.
spec fn order_agrees(recency: Recency, live: Map<Int, Entry>) -> Bool {
  recency.size() == live.size and every id: Int { recency.has(id) == live.has(id) }
}

// Whether this cluster is live, is in a leaf whose path fits the message, meets the threshold, and
// can take the message without losing a kept word.
spec fn Miner.is_adequate(self, id: Int, words: [Word]) -> Bool {
  @live.get(id) is some(entry)
    and @tree.is_leaf_for(entry.leaf, words)
    and @similarity(id, words) >= @settings.threshold
    and matching.spares_kept_words(@tokens_of(id), words, @settings.kept_words)
}

// Whether the template has the message's length, and has its first few words as fixed ones.
spec fn starts_alike(tokens: [Token], words: [Word], count: Int) -> Bool {
  tokens.size == words.size
    and every i in 0..min(count, words.size) { tokens[i] is :word(word) and word == words[i].text }
}

// Whether the first cluster is the other, or is to be chosen before it.
spec fn Miner.is_as_close(self, id: Int, other: Int, words: [Word]) -> Bool {
  if @similarity(id, words) != @similarity(other, words) {
    @similarity(id, words) > @similarity(other, words)
  } else if @change_count(id, words) != @change_count(other, words) {
    @change_count(id, words) < @change_count(other, words)
  } else {
    id <= other
  }
}

// Whether this is what `closest` sorts an adequate cluster by.
spec fn Miner.is_rank(self, rank: (F64, Int, Int), words: [Word]) -> Bool {
  (dissimilarity, changes, id) = rank
  @is_adequate(id, words)
    and dissimilarity == -@similarity(id, words)
    and changes == @change_count(id, words)
}

spec fn Miner.similarity(self, id: Int, words: [Word]) -> F64 {
  matching.similarity(@tokens_of(id), words)
}

spec fn Miner.change_count(self, id: Int, words: [Word]) -> Int {
  matching.change_count(@tokens_of(id), words)
}

spec fn Miner.tokens_of(self, id: Int) -> [Token] {
  if @live.get(id) is some(entry) { entry.cluster.template.tokens.value } else { [] }
}

// A message's words, as std splits them and the user's function marks them.
spec fn marked_words(message: Str, settings: Settings) -> [Word] {
  message.words().list().map(text => Word { text, is_marked: settings.is_variable(text) })
}

// Whether this id is behind the miner, so that no new cluster will get it.
internal spec fn Miner.has_used(self, id: Int) -> Bool { id < @next_id }
