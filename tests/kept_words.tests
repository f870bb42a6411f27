// Names the words that matter, as a program that imports the package would.

import drain { Miner, Settings }
import ./helpers { digits }

fn keeping(words: [Text], take settings: Settings = Settings {}) -> Miner {
  Miner.new(Settings { ..settings, kept_words: Set.of(words) })
}

// Adds a message, and says what happened to which template.
fn add(edit miner: Miner, message: Str) -> Text {
  mined = miner.add(message)
  template = mined.template
  expect template.fill(mined.parameters) == message
  "{mined.change.name} {template.cluster_id} v{template.version}: {template}"
}

test "opposite events get their own clusters" {
  var miner = keeping(["up", "down"], digits())
  expect add(edit miner, "eth0 link is up") == "created 1 v1: <*> link is up"
  expect add(edit miner, "eth1 link is down") == "created 2 v1: <*> link is down"
  mined = miner.add("eth2 link is up")
  expect mined.change == :unchanged and mined.template.cluster_id == 1
  expect mined.parameters.values == ["eth2"]

  miner = Miner.new(digits())
  expect add(edit miner, "eth0 link is up") == "created 1 v1: <*> link is up"
  expect add(edit miner, "eth1 link is down") == "widened 1 v2: <*> link is <*>"
  expect add(edit miner, "eth2 link is up") == "unchanged 1 v2: <*> link is <*>"
}

test "a message's kept word doesn't go in a learned slot" {
  var miner = keeping(["failed"])
  _ = miner.add("backup job finished")
  expect add(edit miner, "backup job started") == "widened 1 v2: backup job <*>"
  expect add(edit miner, "backup job failed") == "created 2 v1: backup job failed"
  expect add(edit miner, "backup task failed") == "widened 2 v2: backup <*> failed"
  expect add(edit miner, "backup job skipped") == "unchanged 1 v2: backup job <*>"
}

test "a template's kept word doesn't become a slot, even at a threshold of 0" {
  var miner = keeping(["failed"], Settings { threshold: 0.0 })
  expect add(edit miner, "login failed") == "created 1 v1: login failed"
  expect add(edit miner, "login ok") == "created 2 v1: login ok"
  expect add(edit miner, "login slow") == "widened 2 v2: login <*>"
  expect miner.cluster(1) is some(first) and first.template.version == 1 and first.count == 1
}

test "a message passes over a closer cluster that would lose its kept word, as does a lookup" {
  var miner = keeping(["REFUND"])
  expect add(edit miner, "CARD REFUND AT ALDI LEEDS") == "created 1 v1: CARD REFUND AT ALDI LEEDS"
  expect add(edit miner, "CARD PAYMENT AT TESCO YORK") == "created 2 v1: CARD PAYMENT AT TESCO YORK"

  found = miner.look_up("CARD REFUND AT TESCO YORK") else panic("it can join cluster 1")
  expect found.cluster == miner.cluster(1) and found.parameters is none
  expect add(edit miner, "CARD REFUND AT TESCO YORK") == "widened 1 v2: CARD REFUND AT <*> <*>"
}

test "an entry only matches a whole word, exactly" {
  entries: List<Text> = ["down", "down", "", "is up"]
  var miner = keeping(each(entries, entries.reversed(), entries + [" up", "up\n"]))
  expect add(edit miner, "link is up") == "created 1 v1: link is up"
  expect add(edit miner, "link is DOWN") == "widened 1 v2: link is <*>"
  expect add(edit miner, "link is down.") == "unchanged 1 v2: link is <*>"
  expect add(edit miner, "link is down") == "created 2 v1: link is down"
}

test "a cluster that's started for a kept word evicts as usual" {
  var miner = keeping(["up", "down"], Settings { max_leaf_clusters: 1 })
  for _ in 0..2 { _ = miner.add("link is up") }
  mined = miner.add("link is down")
  expect mined.change == :created and mined.template.cluster_id == 2
  expect mined.evicted?.template.cluster_id == 1 and mined.evicted?.count == 2
}

test "a kept word counts like any other in the similarity" {
  var miner = keeping(["a"])
  for message in ["a b c d e", "a b c"] { _ = miner.add(message) }
  expect add(edit miner, "a b x y z") == "widened 1 v2: a b <*> <*> <*>"
  expect add(edit miner, "a y z") == "created 3 v1: a y z"
}

test "a word is kept at each position where it stands" {
  var miner = keeping(["up"], Settings { threshold: 0.0 })
  for message in ["link up now", "link now up", "link up up"] {
    expect miner.add(message).change == :created
  }
}

test "a leading word is kept even under the wildcard" {
  var miner = keeping(["404"])
  expect add(edit miner, "404 on login") == "created 1 v1: 404 on login"
  expect add(edit miner, "500 on login") == "created 2 v1: 500 on login"
  expect add(edit miner, "503 on login") == "widened 2 v2: <*> on login"
  expect add(edit miner, "404 at login") == "widened 1 v2: 404 <*> login"
}

test "a kept word and a marked one don't share a position, whichever came first" {
  messages: List<Text> = ["exit code 0", "exit code unknown"]
  var miner = keeping(["unknown"], digits())
  for message in each(messages, messages.reversed()) {
    expect miner.add(message).change == :created
  }
}

test "a word that's both marked and kept is a slot, and its messages share a cluster" {
  var miner = keeping(["404"], digits())
  expect add(edit miner, "error 404") == "created 1 v1: error <*>"
  expect add(edit miner, each("error 404", "error 500")) == "unchanged 1 v1: error <*>"
}
