// Checks the package's promises after every message of a generated stream.

import drain { Mined, Miner }
import ./streams { Options, Small, stream }

test "the limits hold and the counts add up" (options: Options, seed: u64, max_words: Small) {
  var miner = Miner.new(options.settings()), evicted = List<drain.Cluster>()
  for index, message in stream(seed, max_words) {
    if miner.add(message).evicted is some(cluster) { evicted.push(cluster) }
    live = miner.clusters()
    expect live.size <= options.max_clusters
    expect (live + evicted).sum(cluster => cluster.count) == index + 1
    expect miner.messages_seen == index + 1 and miner.evicted_clusters == evicted.size
    expect miner.evicted_messages == evicted.sum(cluster => cluster.count)
  }
}

test "every message is restored from templates that are stored once" (
  options: Options,
  seed: u64,
  max_words: Small,
) {
  messages = stream(seed, max_words)
  var miner = Miner.new(options.settings()), templates = Map<(Int, Int), drain.Template>()
  records = messages.map(message => {
    mined = miner.add(message)
    key = (mined.template.cluster_id, mined.template.version)
    expect templates.has(key) == (mined.change == :unchanged)
    if mined.change != :unchanged { templates[key] = mined.template }
    (key, mined.parameters)
  })

  expect records.map(((key, parameters)) => templates[key].fill(parameters)) == messages
}

test "a repeated message makes no new cluster while its last one lives" (
  options: Options,
  seed: u64,
  max_words: Small,
) {
  var miner = Miner.new(options.settings()), homes = Map<Text, Int>()
  for message in stream(seed, max_words) {
    has_home = homes.get(message) is some(id) and miner.cluster(id) is not none
    mined = miner.add(message)
    expect not (has_home and mined.change == :created)
    homes[message] = mined.template.cluster_id
  }
}

test "a lookup agrees with adding" (options: Options, seed: u64, max_words: Small) {
  var miner = Miner.new(options.settings())
  for message in stream(seed, max_words) {
    found = miner.look_up(message)
    clusters = miner.clusters()
    mined = miner.add(message)
    expect found?.cluster
      == clusters
        .filter(cluster => cluster.template.cluster_id == mined.template.cluster_id)
        .first()
    expect (found is none) == (mined.change == :created)
    expect found?.parameters == if mined.change == :unchanged { mined.parameters } else { none }
  }
}

fn mine(options: Options, messages: [Text]) -> List<Mined> {
  var miner = Miner.new(options.settings())
  messages.map(message => miner.add(message))
}

test "a replay gives the same results" (options: Options, seed: u64, max_words: Small) {
  messages = stream(seed, max_words)
  expect mine(options, messages) == mine(options, messages)
}

test "any texts come back exactly" (options: Options, messages: List<Text>) {
  expect mine(options, messages).map(mined => mined.template.fill(mined.parameters)) == messages
}
