// What a user can set, and the range of each setting.

part of drain

pub type Limit = limit.Limit
pub type Similarity = F64 where 0.0 <= it <= 1.0

pub data Settings {
  // The least share of a message's words that a cluster's template has to agree with.
  threshold: Similarity = 0.4,

  // Marks the words that are always slots, even in a cluster's first message.
  is_variable: fn(Str) -> Bool = marks_nothing,

  // The most live clusters. A new one beyond that evicts the one that has waited longest for a
  // message.
  max_clusters: Limit = 10_000,

  // The same for the clusters in one leaf of the tree. A message is compared with every cluster in
  // the leaves that it reaches, so this limits the time that it takes.
  max_leaf_clusters: Limit = 1_000,

  // How many words at the start of a message the tree is keyed on.
  leading_words: Size = 1,

  // The most words that one node of the tree has a branch for. The rest share its wildcard branch.
  max_branches: Limit = 100,

  // Whole words that joining a cluster never puts in a slot, or turns into one. A word that
  // `is_variable` marks is a slot all the same.
  kept_words: Set<Text> = Set(),
}

fn marks_nothing(_word: Str) -> Bool { false }
