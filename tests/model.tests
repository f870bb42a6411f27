// Compares the miner with a slow, plain version that has no tree and shares none of its code, and
// checks the package's promises after every message.

import drain { Change, Mined, Miner, Settings }
import random
import ./helpers { Format, reloaded, restarted }

// In the model, a learned slot is written * and a marked one #. No message has those as words.
// `path` has the leading words that the cluster was filed under, with * for the wildcard.
type Group { id: Int, version: Int, count: Int, tokens: List<Text>, path: List<Text> }

type Outcome { group: Group, change: Change, evicted: Group? }

// The groups are in the order of their latest messages.
type Model { options: Options, marks: Marks = :dollars, groups: List<Group> = [], created: Int = 0 }

type Small = Int where 1 <= it <= 6
type Depth = Int where 0 <= it <= 3
type Tenths = Int where 0 <= it <= 10
type Picks = Int where 0 <= it < 1 << keepable.size

// "$1" is usually marked as well, and so is "é" after some loads. The last two aren't words.
const keepable: List<Text> = ["a", "b", "é", "<*>", "x7", "$1", "", "a a"]

type Options {
  tenths: Tenths,
  max_clusters: Small,
  max_leaf_clusters: Small,
  max_branches: Small,
  leading_words: Depth,
  is_keeping: Bool,

  // This has a bit for each entry of `keepable`.
  kept_picks: Picks,
}

fn Options.kept_words(self) -> List<Text> {
  var kept = List<Text>()
  for bit, word in keepable {
    if @is_keeping and ((@kept_picks >> bit) & 1) == 1 { kept.push(word) }
  }

  kept
}

// Which words are marked. Only a load can change that.
type Marks = nothing | dollars | dollars_and_accents

fn is_marked(word: Str, marks: Marks) -> Bool {
  marks != :nothing and word.starts_with("$") or marks == :dollars_and_accents and word == "é"
}

fn Options.settings(self, marks: Marks = :dollars) -> Settings {
  Settings {
    threshold: F64(@tenths) / 10.0,
    is_variable: is_marked(_, marks),
    max_clusters: @max_clusters,
    max_leaf_clusters: @max_leaf_clusters,
    max_branches: @max_branches,
    leading_words: @leading_words,
    kept_words: Set.of(@kept_words()),
  }
}

// The similarity in sixtieths, which is exact for up to six words.
fn Group.similarity(self, words: [Text]) -> Int {
  var same = 0, compared = 0
  for i, word in words {
    if word == "#" and @tokens[i] == "#" { continue }
    compared += 1
    if word == @tokens[i] { same += 1 }
  }

  if compared == 0 { 60 } else { 60 * same / compared }
}

fn Group.differences(self, words: [Text]) -> Int {
  List.filled_by(words.size, i => i).count(i => @tokens[i] != "*" and @tokens[i] != words[i])
}

fn Group.is_candidate(self, words: [Text]) -> Bool {
  @tokens.size == words.size and every i, key in @path { key == "*" or key == words[i] }
}

// Whether joining would leave a slot where the message or the group has a kept word.
fn Group.would_hide(self, words: [Text], kept: [Text]) -> Bool {
  any i, word in words {
    @tokens[i] != word and (kept.has(word) or kept.has(@tokens[i]))
  }
}

fn Model.add(edit self, message: Str) -> Outcome {
  words: List<Text> =
    message.words().map(word => if is_marked(word, @marks) { "#" } else { "{word}" })
  kept = @options.kept_words()
  adequate = @groups.filter(group => {
    group.is_candidate(words)
      and group.similarity(words) >= 6 * @options.tenths
      and not group.would_hide(words, kept)
  })

  best = adequate.min_by(group => (-group.similarity(words), group.differences(words), group.id))
  var group = best else return @create(words)
  is_widened = group.differences(words) > 0
  for i, word in words {
    if group.tokens[i] != word { group.tokens[i] = "*" }
  }

  group.count += 1
  if is_widened { group.version += 1 }
  @groups.retain(other => other.id != group.id)
  @groups.push(group)
  Outcome { group, change: if is_widened { :widened } else { :unchanged }, evicted: none }
}

fn Model.create(edit self, words: [Text]) -> Outcome {
  var path = List<Text>(), below = @groups.filter(group => group.tokens.size == words.size)
  for i, word in words.first_items(@options.leading_words) {
    keys = Set.of(below.map(group => group.path[i]).filter(key => key != "*"))
    has_room = keys.has(word) or keys.size < @options.max_branches
    key: Text = if word == "#" or word.has('7') or word.has('1') or not has_room {
      "*"
    } else {
      word
    }

    below.retain(group => group.path[i] == key)
    path.push(key)
  }

  var evicted: Group? = none
  if below.size == @options.max_leaf_clusters {
    evicted = below[0]
  } else if @groups.size == @options.max_clusters {
    evicted = @groups[0]
  }

  @groups.retain(group => group.id != evicted?.id)
  @created += 1
  group = Group { id: @created, version: 1, count: 1, tokens: copy words, path }
  @groups.push(group)
  Outcome { group, change: :created, evicted }
}

// Takes new settings as a load does, and returns the groups that are evicted.
fn Model.load(edit self, options: Options, marks: Marks) -> List<Group> {
  @options = options
  @marks = marks
  before = copy @groups
  for group in before {
    leaf =
      @groups.filter(other => other.tokens.size == group.tokens.size and other.path == group.path)
    if leaf.size > options.max_leaf_clusters { @groups.retain(other => other.id != leaf[0].id) }
  }

  while @groups.size > options.max_clusters { _ = @groups.remove(0) }
  before.filter(group => not @groups.has(group))
}

fn Group.text(self) -> Text { "{@id} v{@version} x{@count}: {@tokens.join(" ")}" }

fn text_of(cluster: drain.Cluster) -> Text {
  template = cluster.template
  tokens: List<Text> = template.tokens.map(token => match token {
    :word(word) => word
    :slot(:learned) => "*"
    :slot(:marked) => "#"
  })

  "{template.cluster_id} v{template.version} x{cluster.count}: {tokens.join(" ")}"
}

// The words are few, so that messages often overlap.
const vocabulary: List<Text> = ["a", "a", "a", "b", "b", "é", "<*>", "x7", "$1", "$x"]
const gaps: List<Text> = [" ", " ", " ", " ", "  ", "\t", "\r\n"]

fn stream(seed: u64, max_words: Small) -> List<Text> {
  var rng = random.new(seed)
  List.filled_by(150, _ => {
    var message = ""
    word_count = if rng.below(3) == 0 { rng.below(max_words + 1) } else { max_words }
    for position in 0..=word_count {
      if 0 < position < word_count or rng.below(5) == 0 { message.add(gaps[rng.below(gaps.size)]) }
      if position < word_count { message.add(vocabulary[rng.below(vocabulary.size)]) }
    }

    message
  })
}

test "the miner agrees with the model" (options: Options, seed: u64, max_words: Small) {
  var miner = Miner.new(options.settings()), model = Model { options }
  for message in stream(seed, max_words) { add_to_both(edit miner, edit model, message) }
}

fn add_to_both(edit miner: Miner, edit model: Model, message: Str) {
  mined = miner.add(message)
  expected = model.add(message)
  cluster = miner.cluster(mined.template.cluster_id) else panic("its cluster should be live")
  expect text_of(cluster) == expected.group.text() and cluster.template == mined.template
  expect mined.change == expected.change
  expect mined.evicted.map(text_of) == expected.evicted.map(group => group.text())
  expect miner.clusters().map(text_of)
    == model.groups.sorted_by(group => group.id).map(group => group.text())
}

test "the miner agrees with the model through loads with other settings" (
  options: Options,
  seed: u64,
  max_words: Small,
) {
  var miner = Miner.new(options.settings()), model = Model { options }, rng = random.new(seed +% 1)
  for index, message in stream(seed, max_words) {
    add_to_both(edit miner, edit model, message)
    if rng.below(8) > 0 { continue }

    marks = Marks.all[rng.below(3)]
    next = Options {
      ..options,
      tenths: rng.below(11),
      max_clusters: 1 + rng.below(6),
      max_leaf_clusters: 1 + rng.below(6),
      kept_picks: if rng.below(4) == 0 { 0 } else { rng.below(1 << keepable.size) },
    }

    marked = model.groups.flat_map(group => group.tokens.filter(word => is_marked(word, marks)))
    loaded = reloaded(miner, Format.all[index % 2], next.settings(marks)) catch e {
      expect e is :marked_word(word) and marked.has(word)
      continue
    }

    expect marked.is_empty()
    expect loaded.evicted.map(text_of) == model.load(next, marks).map(group => group.text())
    miner = loaded.miner
    expect miner.messages_seen == index + 1
    expect miner.evicted_clusters == model.created - model.groups.size
    expect miner.evicted_messages == index + 1 - model.groups.sum(group => group.count)
  }
}

// A restart after every message would hide a fault that only shows a few messages later.
test "saving and loading changes no later answer" (
  options: Options,
  seed: u64,
  max_words: Small,
  gap: Small,
) {
  var steady = Miner.new(options.settings()), stopped = Miner.new(options.settings())
  for index, message in stream(seed, max_words) {
    if index % (gap * gap) == 0 {
      stopped = restarted(stopped, Format.all[index / (gap * gap) % 2], options.settings())
    }

    expect stopped.look_up(message) == steady.look_up(message)
    expect stopped.add(message) == steady.add(message)
    expect stopped.save_bytes() == steady.save_bytes()
  }
}

test "the limits hold and the counts add up" (options: Options, seed: u64, max_words: Small) {
  var miner = Miner.new(options.settings()), evicted = List<drain.Cluster>()
  for index, message in stream(seed, max_words) {
    if miner.add(message).evicted is some(cluster) { evicted.push(cluster) }
    live = miner.clusters()
    expect live.size <= options.max_clusters
    expect (live + evicted).sum(cluster => cluster.count) == index + 1
    expect miner.messages_seen == index + 1 and miner.evicted_clusters == evicted.size
    expect miner.evicted_messages == evicted.sum(cluster => cluster.count)
  }
}

test "every message is restored from templates that are stored once" (
  options: Options,
  seed: u64,
  max_words: Small,
) {
  messages = stream(seed, max_words)
  var miner = Miner.new(options.settings()), templates = Map<(Int, Int), drain.Template>()
  records = messages.map(message => {
    mined = miner.add(message)
    key = (mined.template.cluster_id, mined.template.version)
    expect templates.has(key) == (mined.change == :unchanged)
    if mined.change != :unchanged { templates[key] = mined.template }
    (key, mined.parameters)
  })

  expect records.map(((key, parameters)) => templates[key].fill(parameters)) == messages
}

test "a repeated message makes no new cluster while its last one lives" (
  options: Options,
  seed: u64,
  max_words: Small,
) {
  var miner = Miner.new(options.settings()), homes = Map<Text, Int>()
  for message in stream(seed, max_words) {
    has_home = homes.get(message) is some(id) and miner.cluster(id) is not none
    mined = miner.add(message)
    expect not (has_home and mined.change == :created)
    homes[message] = mined.template.cluster_id
  }
}

test "a lookup agrees with adding" (options: Options, seed: u64, max_words: Small) {
  var miner = Miner.new(options.settings())
  for message in stream(seed, max_words) {
    found = miner.look_up(message)
    clusters = miner.clusters()
    mined = miner.add(message)
    expect found?.cluster
      == clusters
        .filter(cluster => cluster.template.cluster_id == mined.template.cluster_id)
        .first()
    expect (found is none) == (mined.change == :created)
    expect found?.parameters == if mined.change == :unchanged { mined.parameters } else { none }
  }
}

fn mine(options: Options, messages: [Text]) -> List<Mined> {
  var miner = Miner.new(options.settings())
  messages.map(message => miner.add(message))
}

test "a replay gives the same results" (options: Options, seed: u64, max_words: Small) {
  messages = stream(seed, max_words)
  expect mine(options, messages) == mine(options, messages)
}

test "a replay gives the same save" (options: Options, seed: u64, max_words: Small) {
  var miner = Miner.new(options.settings()), replay = Miner.new(options.settings())
  for message in stream(seed, max_words) {
    _ = miner.add(message)
    _ = replay.add(message)
  }

  expect miner.save_json() == replay.save_json() and miner.save_bytes() == replay.save_bytes()
}

test "any texts come back exactly" (options: Options, messages: List<Text>) {
  expect mine(options, messages).map(mined => mined.template.fill(mined.parameters)) == messages
}
