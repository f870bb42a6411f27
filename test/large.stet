// Runs the miner at sizes that the generated tests don't reach.
//
// Stet gives the name test/ to scripts, which `stet test --scripts` builds and runs as programs,
// with the real clock. The ordinary tests, which a plain `stet test` runs, are in tests/.

import drain { Miner, Settings }
import random
import ../tests/helpers { Format, digits, reloaded, shop_name }

fn main() {
  long_stream()
  long_message()
  default_limits()
  full_leaves()
  full_save()
  many_kept_words()
  kept_last_word()
}

// Half of the messages have one of 50 wordings. The rest are noise, which keeps forcing evictions.
fn long_stream() {
  var miner = Miner.new(Settings { ..digits(), max_clusters: 500 })
  var rng = random.new(1), evicted = 0
  for index in 0..500_000 {
    message = if index % 2 == 0 { job_message(index / 2 % 50, index) } else { noise(edit rng) }
    mined = miner.add(message)
    if mined.template.fill(mined.parameters) != message { panic("a message was changed") }
    if mined.evicted is some(cluster) { evicted += cluster.count }
  }

  live = miner.clusters()
  if live.size != 500 { panic("the miner should be exactly full") }
  if live.sum(cluster => cluster.count) + evicted != 500_000 { panic("the counts don't add up") }
  if live.count(cluster => cluster.count == 5000) != 50 { panic("a busy cluster was disturbed") }
}

fn job_message(job: Int, index: Int) -> Text {
  name = "{Char(u8('A' + job / 10))}{Char(u8('a' + job % 10))}"
  "{name} {name}-job  {index} took\t{index % 97} ms"
}

fn noise(edit rng: random.Rng) -> Text {
  var message = ""
  for _ in 0..=rng.below(12) {
    for _ in 0..6 { message.push_char(Char(u8('a' + rng.below(26)))) }
    message.push(' ')
  }

  message
}

// A million words, each of which is a level of the tree.
fn long_message() {
  var miner = Miner.new(Settings { leading_words: 1_000_000, max_clusters: 1 })
  start = "word  ".repeat(1_000_000)
  for message in ["{start}one", "{start}two", "short"] {
    mined = miner.add(message)
    if mined.template.fill(mined.parameters) != message { panic("a message was changed") }
  }

  if miner.evicted_messages != 2 { panic("the long messages should have shared a cluster") }

  // This save has a key for each of the million levels.
  _ = miner.add(start)
  for format in Format.all {
    loaded = reloaded(miner, format, copy miner.settings).miner
    if loaded.look_up(start)?.cluster != miner.clusters()[0] { panic("the long cluster was lost") }
  }
}

// Fills a miner that has the default settings, first in one leaf and then as a whole.
fn default_limits() {
  var miner = Miner.new()
  for index in 0..1_001 { _ = miner.add("job a{index} b{index}") }
  if miner.clusters().size != 1_000 { panic("a leaf should hold 1,000 clusters") }

  // Each length has leaves of its own, so none of these fills up.
  for length in 4..104 {
    for index in 0..100 { _ = miner.add("w{index} ".repeat(length)) }
  }

  if miner.clusters().size != 10_000 { panic("a miner should hold 10,000 clusters") }
  if miner.evicted_clusters != 1_001 { panic("each of the first clusters should have gone") }
}

// README.md says how many shop names or kept words fill a leaf, and that a higher limit fits more.
fn full_leaves() {
  names = List.filled_by(1_101, shop_name)
  for max_leaf_clusters in [1_000, 1_001] {
    var leading = Miner.new(Settings { ..digits(), max_leaf_clusters })
    for name in names { _ = leading.add("{name} 12.40") }
    var keeping = Miner.new(Settings { kept_words: Set.of(names), max_leaf_clusters })
    for name in names[..1_001] { _ = keeping.add("card payment to {name}") }

    expected = 1_001 - max_leaf_clusters
    if leading.evicted_clusters != expected { panic("100 branches and a leaf should hold shops") }
    if keeping.evicted_clusters != expected { panic("one leaf should hold the kept words") }
  }
}

// 10,000 clusters of ten words have a second to be saved and loaded, with any limits.
fn full_save() {
  var miner = Miner.new(Settings { threshold: 1.0, max_leaf_clusters: 10_000 })
  for index in 0..10_000 { _ = miner.add("word{index} ".repeat(10)) }

  for format in Format.all {
    for max_leaf_clusters in [10_000, 5_000, 1] {
      started = Clock.monotonic()
      loaded = reloaded(miner, format, Settings { threshold: 1.0, max_leaf_clusters })
      if Clock.monotonic() - started > 1s { panic("saving and loading took over a second") }

      // Each first word has a digit, so they're all in one leaf.
      if loaded.miner.clusters().size != max_leaf_clusters { panic("the leaf should be full") }
      if loaded.evicted + loaded.miner.clusters() != miner.clusters() { panic("a cluster changed") }
    }
  }
}

// A million words are kept, and a full leaf's clusters differ in nothing else.
fn many_kept_words() {
  kept_words = Set.of(List.filled_by(1_000_000, index => "shop{index}"))
  var miner = Miner.new(Settings { kept_words })
  for format in Format.all {
    for index in 0..5_000 { _ = miner.add("card payment {index} to shop{index % 1_000}") }
    miner = reloaded(miner, format, copy miner.settings).miner
  }

  if miner.clusters().count(cluster => cluster.count == 10) != 1_000 {
    panic("each shop should have its own cluster")
  }

  if miner.look_up("card payment 1 to shop999999") is not none { panic("that shop is new") }
}

// One kept word parts two messages that share a million others.
fn kept_last_word() {
  var miner = Miner.new(Settings { kept_words: Set.of(["word", "down"]) })
  start = "word ".repeat(1_000_000)
  ids = ["up", "down", "slow", "down"].map(last => miner.add("{start}{last}").template.cluster_id)
  if ids != [1, 2, 1, 2] { panic("the kept word should have its own cluster") }
}
