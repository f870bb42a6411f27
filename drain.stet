// Learns the fixed wording and variable slots in a stream of messages, by the Drain method.

pub module

import ./layout
import ./matching { Word }
import ./template
import ./tree { Tree }

pub type Template = template.Template
pub type Token = template.Token
pub type Origin = template.Origin
pub type Parameters = template.Parameters
pub type FillError = template.FillError
pub type Limit = tree.Limit

pub type Similarity = F64 where 0.0 <= it <= 1.0

pub data Settings {
  // The least share of a message's words that a cluster's template has to agree with.
  threshold: Similarity = 0.4,

  // Marks the words that are always slots, even in a cluster's first message.
  is_variable: fn(Str) -> Bool = marks_nothing,

  // How many words at the start of a message the tree is keyed on.
  leading_words: Size = 1,

  // The most words that one node of the tree has a branch for. The rest share its wildcard branch.
  max_branches: Limit = 100,
}

fn marks_nothing(_word: Str) -> Bool { false }

// A ready-made `is_variable`, which marks most numbers, dates, addresses and ids.
pub fn has_digit(word: Str) -> Bool { tree.has_digit(word) }

// A group of messages, with a template that fits them all.
pub data Cluster { template: Template, count: Int }

// What a message did to its cluster's template. Unless it's `unchanged`, the template is one that
// hasn't been returned before.
pub type Change = created | widened | unchanged

// One message, as the miner understood it. It owns all that's needed to get the message back.
pub data Mined { template: Template, parameters: Parameters, change: Change }

pub type Miner {
  pub readonly settings: Settings,
  pub readonly messages_seen: Int = 0,
  live: Map<Int, Cluster> = Map(),
  tree: Tree,
  next_id: Int = 1,
}

pub fn Miner.new(take settings: Settings = Settings {}) -> Miner {
  Miner { tree: Tree.new(settings.leading_words, settings.max_branches), settings }
}

// Learns from one message, and returns it as a template and its parameters.
pub fn Miner.add(edit self, message: Str) -> Mined {
  parts = layout.split(message)
  words = parts.words.map(text => Word { text, is_marked: @settings.is_variable(text) })
  (chosen, change) = match @closest(words) {
    some(id) => @join(id, words)
    none => (@create(words), Change.created)
  }

  @messages_seen += 1
  parameters = template.parameters_of(parts, chosen.tokens.value)
  Mined { template: chosen, parameters, change }
}

// Returns a live cluster as it stands now.
pub fn Miner.cluster(self, id: Int) -> Cluster? { try @live.get(id) }

// Returns the live clusters, oldest first.
pub fn Miner.clusters(self) -> List<Cluster> {
  @live.values().sorted_by(cluster => cluster.template.cluster_id)
}

// Returns the most similar cluster that meets the threshold. A tie goes to the one that needs the
// least widening, and then to the oldest.
fn Miner.closest(self, words: [Word]) -> Int? {
  var best: (F64, Int, Int)? = none
  for leaf in @tree.leaves_matching(words) {
    for id in @tree.cluster_ids(leaf) {
      cluster = @live.get(id) else panic("the tree has only live clusters")
      fit = matching.fit(cluster.template.tokens.value, words)
      if fit.similarity < @settings.threshold { continue }
      rank = (-fit.similarity, fit.changes, id)
      if best is some(best_rank) and best_rank < rank { continue }
      best = rank
    }
  }

  (try best).2
}

fn Miner.join(edit self, id: Int, words: [Word]) -> (Template, Change) {
  edit cluster = @live.get(id) else panic("the closest cluster is a live one")
  cluster.count += 1
  tokens = matching.widened(cluster.template.tokens.value, words)
    else return (cluster.template, :unchanged)

  cluster.template.tokens = Frozen.of(tokens)
  cluster.template.version += 1
  (cluster.template, :widened)
}

fn Miner.create(edit self, words: [Word]) -> Template {
  tokens = Frozen.of(matching.first_tokens(words))
  first = Template { cluster_id: @next_id, version: 1, tokens }
  @live[@next_id] = Cluster { template: first, count: 1 }
  @tree.file(@tree.grow_leaf(words), @next_id)
  @next_id += 1
  first
}
