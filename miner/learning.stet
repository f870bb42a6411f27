// Counts a message in the cluster that it joins, or in a new one.

part of drain

// Returns the cluster's template, and what the message did to it.
fn Miner.join(edit self, id: Int, words: [Word]) -> (Template, Change) {
  proved require @is_adequate(id, words)
  proved require every word in words { word.is_marked == @settings.is_variable(word.text) }
  spec chosen = result.0
  spec change = result.1
  claim chosen.cluster_id == id and change is not :created
  claim @is_reported(old self, chosen, change, none)
  claim matching.accepts_all(chosen.tokens.value, words)
  claim matching.is_widening(chosen.tokens.value, (old self).tokens_of(id), words)
  claim (change is :unchanged) == matching.accepts_all((old self).tokens_of(id), words)
  claim if change is :widened and @settings.threshold > 0.0 {
    any token in chosen.tokens.value { token is :word(_) }
  }

  @recency.touch(id)
  edit entry = @live[id]
  increment(edit @messages_seen)
  entry.freshness = @messages_seen
  edit cluster = entry.cluster
  increment(edit cluster.count)
  tokens = matching.widened(cluster.template.tokens.value, words)
    else return (cluster.template, :unchanged)

  cluster.template.tokens = Frozen.of(tokens)
  increment(edit cluster.template.version)
  (cluster.template, :widened)
}

// Returns the new cluster's template, and any cluster that was evicted for it.
fn Miner.create(edit self, words: [Word]) -> (Template, Cluster?) {
  proved require every word in words { word.is_marked == @settings.is_variable(word.text) }
  proved require every word in words { layout.is_one_word(word.text.bytes) }
  spec chosen = result.0
  spec displaced = result.1
  claim matching.accepts_all(chosen.tokens.value, words)
  claim matching.is_first(chosen.tokens.value, words)
  claim @is_reported(old self, chosen, :created, displaced)
  claim if displaced is not none { (old self).is_full_at(@live[chosen.cluster_id].leaf) }

  leaf = @tree.grow_leaf(words)
  proof empty_nodes_are_ignored(old @tree, @tree, @live)
  evicted = make_room(edit @live, edit @tree, edit @recency, leaf)
  if evicted is some(entry) {
    increment(edit @evicted_clusters)
    prove total_count(@live) >= 0 and entry.cluster.count >= 1
    @evicted_messages += entry.cluster.count
  }

  tokens = Frozen.of(matching.first_tokens(words))
  prove has_no_marked_word(tokens.value, @settings)
  first = Template { cluster_id: @next_id, version: 1, tokens }
  cluster = Cluster { template: first, count: 1 }
  increment(edit @messages_seen)
  spec unfiled = @tree
  spec others = @live
  @live[@next_id] = Entry { cluster, leaf, freshness: @messages_seen }
  @tree.file(leaf, @next_id)
  proof filing_keeps_agreement(unfiled, others, @tree, @live, @next_id)
  @recency.add(@next_id)
  increment(edit @next_id)

  // This comes last, since the new cluster's leaf may be the one that was emptied.
  if evicted is some(entry) {
    spec unpruned = @tree
    @tree.prune(entry.leaf)
    proof empty_nodes_are_ignored(@tree, unpruned, @live)
  }

  (first, evicted?.cluster)
}
