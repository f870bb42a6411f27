// Chooses the cluster for a message, without changing the miner.

part of drain

// Adding and looking up both start here, since they have to see the same words. It's inline because
// returning the pair would cost a little on every message.
inline fn split_and_mark(message: Str, settings: Settings) -> (layout.Layout, List<Word>) {
  from message

  parts = layout.split(message)
  words = parts.words.map(text => Word { text, is_marked: settings.is_variable(text) })
  (parts, words)
}

// Returns the most similar cluster that meets the threshold and loses no kept word. A tie goes to
// the one that needs the least widening, and then to the oldest.
fn Miner.closest(self, words: [Word]) -> Int? {
  claim if result is some(id) { @is_adequate(id, words) }
  claim every other: Int {
    if @is_adequate(other, words) { result is some(id) and @is_as_close(id, other, words) }
  }

  var best: (F64, Int, Int)? = none
  leaves = @tree.leaves_matching(words)
  for leaves_done, leaf in leaves {
    invariant if best is some(rank) { @is_rank(rank, words) }
    invariant every other: Int {
      if @is_adequate(other, words) and leaves[..leaves_done].has(@live[other].leaf) {
        best is some(rank) and @is_as_close(rank.2, other, words)
      }
    }

    ids = @tree.cluster_ids(leaf)
    for ids_done, id in ids {
      invariant if best is some(rank) { @is_rank(rank, words) }
      invariant every other: Int {
        if @is_adequate(other, words)
            and (leaves[..leaves_done].has(@live[other].leaf) or ids[..ids_done].has(other)) {
          best is some(rank) and @is_as_close(rank.2, other, words)
        }
      }

      tokens = @live[id].cluster.template.tokens.value
      fit = matching.fit(tokens, words)
      if fit.similarity < @settings.threshold { continue }
      rank = (-fit.similarity, fit.changes, id)
      if best is some(best_rank) and best_rank < rank { continue }
      if matching.loses_kept_word(tokens, words, @settings.kept_words) { continue }
      best = rank
    }
  }

  (try best).2
}

// This can't be folded into `look_up`. There its guards would only be proved along with that call's
// own claims, and an importer's release would refuse them (slow/importer.sh).
fn Miner.preview(self, id: Int, take parts: layout.Layout, words: [Word]) -> Found {
  proved require @live.has(id) and @tokens_of(id).size == words.size == parts.words.size

  cluster = @live[id].cluster
  tokens = cluster.template.tokens.value
  if matching.widened(tokens, words) is not none { return Found { cluster, parameters: none } }
  Found { cluster, parameters: template.parameters_of(parts, tokens) }
}
