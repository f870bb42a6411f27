// Compares the miner with a slow, plain version that has no tree and shares none of its code.

import drain { Change, Miner }
import random
import ./helpers { Format, reloaded }
import ./streams { Marks, Options, Small, is_marked, keepable, stream }

// In the model, a learned slot is written * and a marked one #. No message has those as words.
// `path` has the leading words that the cluster was filed under, with * for the wildcard.
type Group { id: Int, version: Int, count: Int, tokens: List<Text>, path: List<Text> }

type Outcome { group: Group, change: Change, evicted: Group? }

// The groups are in the order of their latest messages.
type Model { options: Options, marks: Marks = :dollars, groups: List<Group> = [], created: Int = 0 }

// The similarity in sixtieths, which is exact for up to six words.
fn Group.similarity(self, words: [Text]) -> Int {
  var same = 0, compared = 0
  for i, word in words {
    if word == "#" and @tokens[i] == "#" { continue }
    compared += 1
    if word == @tokens[i] { same += 1 }
  }

  if compared == 0 { 60 } else { 60 * same / compared }
}

fn Group.differences(self, words: [Text]) -> Int {
  List.filled_by(words.size, i => i).count(i => @tokens[i] != "*" and @tokens[i] != words[i])
}

fn Group.is_candidate(self, words: [Text]) -> Bool {
  @tokens.size == words.size and every i, key in @path { key == "*" or key == words[i] }
}

// Whether joining would leave a slot where the message or the group has a kept word.
fn Group.would_hide(self, words: [Text], kept: [Text]) -> Bool {
  any i, word in words {
    @tokens[i] != word and (kept.has(word) or kept.has(@tokens[i]))
  }
}

fn Model.add(edit self, message: Str) -> Outcome {
  words: List<Text> =
    message.words().map(word => if is_marked(word, @marks) { "#" } else { "{word}" })
  kept = @options.kept_words()
  adequate = @groups.filter(group => {
    group.is_candidate(words)
      and group.similarity(words) >= 6 * @options.tenths
      and not group.would_hide(words, kept)
  })

  best = adequate.min_by(group => (-group.similarity(words), group.differences(words), group.id))
  var group = best else return @create(words)
  is_widened = group.differences(words) > 0
  for i, word in words {
    if group.tokens[i] != word { group.tokens[i] = "*" }
  }

  group.count += 1
  if is_widened { group.version += 1 }
  @groups.retain(other => other.id != group.id)
  @groups.push(group)
  Outcome { group, change: if is_widened { :widened } else { :unchanged }, evicted: none }
}

fn Model.create(edit self, words: [Text]) -> Outcome {
  var path = List<Text>(), below = @groups.filter(group => group.tokens.size == words.size)
  for i, word in words.first_items(@options.leading_words) {
    keys = Set.of(below.map(group => group.path[i]).filter(key => key != "*"))
    has_room = keys.has(word) or keys.size < @options.max_branches
    has_digit = "0123456789".bytes.any(digit => word.bytes.has(digit))
    key: Text = if word == "#" or has_digit or not has_room { "*" } else { word }
    below.retain(group => group.path[i] == key)
    path.push(key)
  }

  var evicted: Group? = none
  if below.size == @options.max_leaf_clusters {
    evicted = below[0]
  } else if @groups.size == @options.max_clusters {
    evicted = @groups[0]
  }

  @groups.retain(group => group.id != evicted?.id)
  @created += 1
  group = Group { id: @created, version: 1, count: 1, tokens: copy words, path }
  @groups.push(group)
  Outcome { group, change: :created, evicted }
}

// Takes new settings as a load does, and returns the groups that are evicted.
fn Model.load(edit self, options: Options, marks: Marks) -> List<Group> {
  @options = options
  @marks = marks
  before = copy @groups
  for group in before {
    leaf =
      @groups.filter(other => other.tokens.size == group.tokens.size and other.path == group.path)
    if leaf.size > options.max_leaf_clusters { @groups.retain(other => other.id != leaf[0].id) }
  }

  while @groups.size > options.max_clusters { _ = @groups.remove(0) }
  before.filter(group => not @groups.has(group))
}

fn Group.text(self) -> Text { "{@id} v{@version} x{@count}: {@tokens.join(" ")}" }

fn text_of(cluster: drain.Cluster) -> Text {
  template = cluster.template
  tokens: List<Text> = template.tokens.map(token => match token {
    :word(word) => word
    :slot(:learned) => "*"
    :slot(:marked) => "#"
  })

  "{template.cluster_id} v{template.version} x{cluster.count}: {tokens.join(" ")}"
}

test "the miner agrees with the model" (options: Options, seed: u64, max_words: Small) {
  var miner = Miner.new(options.settings()), model = Model { options }
  for message in stream(seed, max_words) { add_to_both(edit miner, edit model, message) }
}

fn add_to_both(edit miner: Miner, edit model: Model, message: Str) {
  mined = miner.add(message)
  expected = model.add(message)
  cluster = miner.cluster(mined.template.cluster_id) else panic("its cluster should be live")
  expect text_of(cluster) == expected.group.text() and cluster.template == mined.template
  expect mined.change == expected.change
  expect mined.evicted.map(text_of) == expected.evicted.map(group => group.text())
  expect miner.clusters().map(text_of)
    == model.groups.sorted_by(group => group.id).map(group => group.text())
}

test "the miner agrees with the model through loads with other settings" (
  options: Options,
  seed: u64,
  max_words: Small,
) {
  var miner = Miner.new(options.settings()), model = Model { options }, rng = random.new(seed +% 1)
  for index, message in stream(seed, max_words) {
    add_to_both(edit miner, edit model, message)
    if rng.below(8) > 0 { continue }

    marks = Marks.all[rng.below(3)]
    next = Options {
      ..options,
      tenths: rng.below(11),
      max_clusters: 1 + rng.below(6),
      max_leaf_clusters: 1 + rng.below(6),
      kept_picks: if rng.below(4) == 0 { 0 } else { rng.below(1 << keepable.size) },
    }

    marked = model.groups.flat_map(group => group.tokens.filter(word => is_marked(word, marks)))
    loaded = reloaded(miner, Format.all[index % 2], next.settings(marks)) catch e {
      expect e is :marked_word(word) and marked.has(word)
      continue
    }

    expect marked.is_empty()
    expect loaded.evicted.map(text_of) == model.load(next, marks).map(group => group.text())
    miner = loaded.miner
    expect miner.messages_seen == index + 1
    expect miner.evicted_clusters == model.created - model.groups.size
    expect miner.evicted_messages == index + 1 - model.groups.sum(group => group.count)
  }
}
