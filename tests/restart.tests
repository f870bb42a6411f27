// Keeps a miner between runs, as a program that imports the package would.

import drain { Cluster, LoadError, Loaded, Miner, Settings }

type Format = json | bytes

fn save(miner: Miner, format: Format) -> List<u8> {
  match format {
    :json => miner.save_json().into_bytes()
    :bytes => miner.save_bytes()
  }
}

fn load(saved: [u8], format: Format, settings: Settings) -> Loaded fails LoadError {
  match format {
    :json => Miner.load_json(saved, settings)
    :bytes => Miner.load_bytes(saved, settings)
  }
}

// Saves the miner, and loads it with settings that have room for all of its clusters.
fn restarted(miner: Miner, format: Format, settings: Settings) -> Miner {
  loaded = load(save(miner, format), format, settings)
  expect loaded.evicted.is_empty()
  loaded.miner
}

// What the caller is told, or none if the save loads.
fn refusal(saved: [u8], format: Format, settings: Settings) -> Text? {
  _ = load(saved, format, settings) catch e { return "{e}" }
  none
}

fn summary(clusters: [Cluster]) -> List<Text> {
  clusters.map(each => "{each.template.cluster_id} x{each.count}: {each.template}")
}

fn trained(settings: Settings, messages: [Str]) -> Miner {
  var miner = Miner.new(settings)
  for message in messages { _ = miner.add(message) }
  miner
}

fn digits() -> Settings { Settings { is_variable: drain.has_digit } }

fn bank() -> Miner {
  messages = ["CARD PAYMENT TO TESCO 12.40", "ATM WITHDRAWAL 50.00", "CARD PAYMENT TO ALDI 7.15"]
  trained(digits(), messages)
}

const bank_json: Text = `{"leading_words":1,"max_branches":100,"messages_seen":3,`
  + `"evicted_clusters":0,"evicted_messages":0,"next_id":3,"clusters":[`
  + `{"template":{"cluster_id":2,"version":1,"tokens":[{"word":"ATM"},{"word":"WITHDRAWAL"},`
  + `{"slot":"marked"}]},"count":1,"keys":["ATM"]},`
  + `{"template":{"cluster_id":1,"version":2,"tokens":[{"word":"CARD"},{"word":"PAYMENT"},`
  + `{"word":"TO"},{"slot":"learned"},{"slot":"marked"}]},"count":2,"keys":["CARD"]}]}`

test "a save has the totals, and the clusters with the longest waiting first" {
  expect bank().save_json() == bank_json
}

test "a save grows with the live clusters, and not with the messages seen" {
  format = each(Format.all)
  var miner = Miner.new(Settings { max_clusters: 2, threshold: 1.0 })
  sizes = [1_000, 4_000].map(count => {
    for index in 0..count { _ = miner.add("job {index.zero_pad(4)}") }
    save(miner, format).size
  })

  // Only the numbers get longer.
  expect sizes[0] <= sizes[1] <= sizes[0] + 10
}

test "a loaded miner carries on with the same clusters, ids and counts" {
  var miner = restarted(bank(), each(Format.all), digits())
  message = "CARD PAYMENT TO LIDL  3.00"
  mined = miner.add(message)
  expect mined.template.cluster_id == 1 and mined.template.version == 2
  expect "{mined.template}" == "CARD PAYMENT TO <*> <*>" and mined.change == :unchanged
  expect mined.template.fill(mined.parameters) == message

  paid = miner.add("PAID IN 500.00")
  expect paid.change == :created and paid.template.cluster_id == 3
  expect miner.clusters().map(cluster => cluster.count) == [3, 1, 1] and miner.messages_seen == 5
}

test "the order of eviction is kept, and a lookup isn't part of it" {
  settings = Settings { max_clusters: 2 }
  before = trained(settings, ["disk full", "link is down", "disk full"])
  expect before.look_up("link is down")?.cluster.template.cluster_id == 2

  var miner = restarted(before, each(Format.all), settings)
  mined = miner.add("reboot")
  expect mined.change == :created and mined.template.cluster_id == 3
  expect mined.evicted?.template.cluster_id == 2 and mined.evicted?.count == 1
}

test "a cluster stays under the wildcard, though there's now room for its branch" {
  settings = Settings { max_clusters: 2, max_branches: 1 }
  var unsaved = trained(settings, ["web is up", "cache was cleared"])
  expect unsaved.add("reboot").evicted?.template.cluster_id == 1

  var miner = restarted(unsaved, each(Format.all), settings)
  mined = miner.add("queue was cleared")
  expect mined.change == :widened and mined.template.cluster_id == 2 and mined.template.version == 2
  expect "{mined.template}" == "<*> was cleared" and mined == unsaved.add("queue was cleared")
}

test "lower limits evict from each leaf first, and then from the whole miner" {
  format = each(Format.all)
  exact = Settings { threshold: 1.0 }
  messages = ["reboot", "job done", "disk full", "job lost", "job done", "disk full"]
  saved = save(trained(exact, messages), format)

  three = load(saved, format, Settings { ..exact, max_clusters: 3, max_leaf_clusters: 1 })
  expect summary(three.evicted) == ["4 x1: job lost"]

  two = load(saved, format, Settings { ..exact, max_clusters: 2, max_leaf_clusters: 1 })
  expect summary(two.evicted) == ["1 x1: reboot", "4 x1: job lost"]
  expect summary(two.miner.clusters()) == ["2 x2: job done", "3 x2: disk full"]
  expect two.miner.messages_seen == 6
  expect two.miner.evicted_clusters == 2 and two.miner.evicted_messages == 2

  var miner = restarted(two.miner, format, exact)
  mined = miner.add("job lost")
  expect mined.change == :created and mined.template.cluster_id == 5
}

test "settings that don't suit the save are refused, and a new threshold applies" {
  format = each(Format.all)
  before = trained(Settings {}, ["error 404 on login"])
  saved = save(before, format)
  expect refusal(saved, format, digits())
    == `is_variable marks "404", which is a saved template's fixed word`
  expect refusal(saved, format, Settings { leading_words: 2 })
    == "leading_words has to be 1, as it was in the save"
  expect refusal(saved, format, Settings { max_branches: each(5, 101) })
    == "max_branches has to be 100, as it was in the save"

  var miner = restarted(before, format, Settings { threshold: 0.9 })
  mined = miner.add("error 500 on login")
  expect mined.change == :created and mined.template.cluster_id == 2
}

test "a marked word is refused even in a cluster that the load would evict" {
  format = each(Format.all)
  saved = save(trained(Settings {}, ["error 404", "reboot"]), format)
  expect load(saved, format, Settings { ..digits(), max_clusters: 1 }) fails :marked_word("404")
}

test "a marking function that marks no fixed word applies to later messages" {
  before = trained(Settings {}, ["error 404 on login", "error 500 on login"])
  var miner = restarted(before, each(Format.all), digits())
  mined = miner.add("error 503 on login")
  expect mined.template.cluster_id == 1 and mined.template.version == 2
  expect "{mined.template}" == "error <*> on login" and mined.change == :unchanged
  expect "{miner.add("took 12 ms").template}" == "took <*> ms"
}

test "a miner that has seen nothing loads" {
  var miner = restarted(Miner.new(), each(Format.all), Settings {})
  mined = miner.add("reboot")
  expect mined.change == :created and mined.template.cluster_id == 1
}

test "lookups in a loaded miner leave its save as it was" {
  format = each(Format.all)
  miner = restarted(bank(), format, digits())
  before = save(miner, format)

  message = "CARD PAYMENT TO LIDL  3.00"
  found = miner.look_up(message) else panic("it fits cluster 1")
  parameters = found.parameters else panic("the template needn't change")
  template = found.cluster.template
  expect template.cluster_id == 1 and template.version == 2 and found.cluster.count == 2
  expect parameters.values == ["LIDL", "3.00"] and template.fill(parameters) == message

  expect miner.look_up("CARD REFUND TO ALDI 7.15") == drain.Found { ..found, parameters: none }
  expect miner.look_up("PAID IN 500.00") is none
  expect save(miner, format) == before
}
