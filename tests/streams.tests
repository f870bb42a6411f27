// Generates the settings and the streams of messages that other tests run a miner on.

import drain { Settings }
import random

pub type Small = Int where 1 <= it <= 6
pub type Depth = Int where 0 <= it <= 3
pub type Tenths = Int where 0 <= it <= 10
pub type Picks = Int where 0 <= it < 1 << keepable.size

// "$1" is usually marked as well, and so is "é" after some loads. The last two aren't words.
pub const keepable: List<Text> = ["a", "b", "é", "<*>", "x7", "$1", "", "a a"]

pub data Options {
  tenths: Tenths,
  max_clusters: Small,
  max_leaf_clusters: Small,
  max_branches: Small,
  leading_words: Depth,
  is_keeping: Bool,

  // This has a bit for each entry of `keepable`.
  kept_picks: Picks,
}

pub fn Options.kept_words(self) -> List<Text> {
  var kept = List<Text>()
  for bit, word in keepable {
    if @is_keeping and ((@kept_picks >> bit) & 1) == 1 { kept.push(word) }
  }

  kept
}

// Which words are marked. Only a load can change that.
pub type Marks = nothing | dollars | dollars_and_accents

pub fn is_marked(word: Str, marks: Marks) -> Bool {
  marks != :nothing and word.starts_with("$") or marks == :dollars_and_accents and word == "é"
}

pub fn Options.settings(self, marks: Marks = :dollars) -> Settings {
  Settings {
    threshold: F64(@tenths) / 10.0,
    is_variable: is_marked(_, marks),
    max_clusters: @max_clusters,
    max_leaf_clusters: @max_leaf_clusters,
    max_branches: @max_branches,
    leading_words: @leading_words,
    kept_words: Set.of(@kept_words()),
  }
}

// The words are few, so that messages often overlap.
const vocabulary: List<Text> = ["a", "a", "a", "b", "b", "é", "<*>", "x7", "$1", "$x"]
const gaps: List<Text> = [" ", " ", " ", " ", "  ", "\t", "\r\n"]

pub fn stream(seed: u64, max_words: Small) -> List<Text> {
  var rng = random.new(seed)
  List.filled_by(150, _ => {
    var message = ""
    word_count = if rng.below(3) == 0 { rng.below(max_words + 1) } else { max_words }
    for position in 0..=word_count {
      if 0 < position < word_count or rng.below(5) == 0 { message.add(gaps[rng.below(gaps.size)]) }
      if position < word_count { message.add(vocabulary[rng.below(vocabulary.size)]) }
    }

    message
  })
}
