// Keeps a miner between runs, as a program that imports the package would.

import drain { Miner, Settings }
import ../helpers { Format, digits, load, restarted, save, summary, trained }
import ./samples { bank }
import ../streams { Options, Small, stream }

test "a loaded miner carries on with the same clusters, ids and counts" {
  var miner = restarted(bank(), each(Format.all), digits())
  message = "CARD PAYMENT TO LIDL  3.00"
  mined = miner.add(message)
  expect mined.template.cluster_id == 1 and mined.template.version == 2
  expect "{mined.template}" == "CARD PAYMENT TO <*> <*>" and mined.change == :unchanged
  expect mined.template.fill(mined.parameters) == message

  paid = miner.add("PAID IN 500.00")
  expect paid.change == :created and paid.template.cluster_id == 3
  expect miner.clusters().map(cluster => cluster.count) == [3, 1, 1] and miner.messages_seen == 5
}

test "the order of eviction is kept, and a lookup isn't part of it" {
  settings = Settings { max_clusters: 2 }
  before = trained(settings, ["disk full", "link is down", "disk full"])
  expect before.look_up("link is down")?.cluster.template.cluster_id == 2

  var miner = restarted(before, each(Format.all), settings)
  mined = miner.add("reboot")
  expect mined.change == :created and mined.template.cluster_id == 3
  expect mined.evicted?.template.cluster_id == 2 and mined.evicted?.count == 1
}

test "the order of eviction within a leaf is kept" {
  settings = Settings { threshold: 1.0, max_leaf_clusters: 2 }
  before = trained(settings, ["job done", "job lost", "job done"])
  var miner = restarted(before, each(Format.all), settings)

  late = miner.add("job late")
  expect late.change == :created and late.template.cluster_id == 3
  expect late.evicted?.template.cluster_id == 2 and late.evicted?.count == 1
  slow = miner.add("job slow")
  expect slow.change == :created and slow.template.cluster_id == 4
  expect slow.evicted?.template.cluster_id == 1 and slow.evicted?.count == 2
}

test "branches run out below the first level too, and a load keeps that" {
  settings = Settings { leading_words: 2, max_branches: 1 }
  before = trained(settings, ["user ann logged in", "user bo logged in"])
  expect summary(before.clusters()) == ["1 x1: user ann logged in", "2 x1: user bo logged in"]

  var miner = restarted(before, each(Format.all), settings)
  for message in ["user cy logged in", "user ann logged out"] {
    expect miner.add(message).change == :widened
  }

  expect summary(miner.clusters()) == ["1 x2: user ann logged <*>", "2 x2: user <*> logged in"]
}

test "a cluster stays under the wildcard, though there's now room for its branch" {
  settings = Settings { max_clusters: 2, max_branches: 1 }
  var unsaved = trained(settings, ["web is up", "cache was cleared"])
  expect unsaved.add("reboot").evicted?.template.cluster_id == 1

  var miner = restarted(unsaved, each(Format.all), settings)
  mined = miner.add("queue was cleared")
  expect mined.change == :widened and mined.template.cluster_id == 2 and mined.template.version == 2
  expect "{mined.template}" == "<*> was cleared" and mined == unsaved.add("queue was cleared")
}

test "lower limits evict from each leaf first, and then from the whole miner" {
  format = each(Format.all)
  exact = Settings { threshold: 1.0 }
  messages = ["reboot", "job done", "disk full", "job lost", "job done", "disk full"]
  saved = save(trained(exact, messages), format)

  three = load(saved, format, Settings { ..exact, max_clusters: 3, max_leaf_clusters: 1 })
  expect summary(three.evicted) == ["4 x1: job lost"]

  two = load(saved, format, Settings { ..exact, max_clusters: 2, max_leaf_clusters: 1 })
  expect summary(two.evicted) == ["1 x1: reboot", "4 x1: job lost"]
  expect summary(two.miner.clusters()) == ["2 x2: job done", "3 x2: disk full"]
  expect two.miner.messages_seen == 6
  expect two.miner.evicted_clusters == 2 and two.miner.evicted_messages == 2

  var miner = restarted(two.miner, format, exact)
  mined = miner.add("job lost")
  expect mined.change == :created and mined.template.cluster_id == 5
}

test "a marking function that marks no fixed word applies to later messages" {
  before = trained(Settings {}, ["error 404 on login", "error 500 on login"])
  var miner = restarted(before, each(Format.all), digits())
  mined = miner.add("error 503 on login")
  expect mined.template.cluster_id == 1 and mined.template.version == 2
  expect "{mined.template}" == "error <*> on login" and mined.change == :unchanged
  expect "{miner.add("took 12 ms").template}" == "took <*> ms"
}

test "the kept words of each load apply to later messages, and leave the clusters as they are" {
  format = each(Format.all)
  before = trained(Settings {}, ["link is up", "link is down"])
  var miner = restarted(before, format, Settings { kept_words: Set.of(["up", "down"]) })
  expect summary(miner.clusters()) == ["1 x2: link is <*>"]
  expect save(miner, format) == save(before, format)
  expect miner.look_up("link is down") is none

  down = miner.add("link is down")
  expect down.change == :created and down.template.cluster_id == 2
  slow = miner.add("link is slow")
  expect slow.change == :unchanged and slow.template.cluster_id == 1

  miner = restarted(miner, format, Settings {})
  up = miner.add("link is up")
  expect up.change == :unchanged and up.template.cluster_id == 1
  down_again = miner.add("link is down")
  expect down_again.change == :unchanged and down_again.template.cluster_id == 2
}

test "a saved template's word is kept just if the load keeps it" {
  format = each(Format.all)
  keeping = Settings { kept_words: Set.of(["up"]) }
  before = trained(each(Settings {}, keeping), ["link is up"])

  var miner = restarted(before, format, keeping)
  expect miner.add("link is slow").change == :created
  miner = restarted(before, format, Settings {})
  expect miner.add("link is slow").change == :widened
}

test "a miner that has seen nothing loads" {
  var miner = restarted(Miner.new(), each(Format.all), Settings {})
  mined = miner.add("reboot")
  expect mined.change == :created and mined.template.cluster_id == 1
}

test "lookups in a loaded miner leave its save as it was" {
  format = each(Format.all)
  miner = restarted(bank(), format, digits())
  before = save(miner, format)

  message = "CARD PAYMENT TO LIDL  3.00"
  found = miner.look_up(message) else panic("it fits cluster 1")
  parameters = found.parameters else panic("the template needn't change")
  template = found.cluster.template
  expect template.cluster_id == 1 and template.version == 2 and found.cluster.count == 2
  expect parameters.values == ["LIDL", "3.00"] and template.fill(parameters) == message

  expect miner.look_up("CARD REFUND TO ALDI 7.15") == drain.Found { ..found, parameters: none }
  expect miner.look_up("PAID IN 500.00") is none
  expect save(miner, format) == before
}

// A restart after every message would hide a fault that only shows a few messages later.
test "saving and loading changes no later answer" (
  options: Options,
  seed: u64,
  max_words: Small,
  gap: Small,
) {
  var steady = Miner.new(options.settings()), stopped = Miner.new(options.settings())
  for index, message in stream(seed, max_words) {
    if index % (gap * gap) == 0 {
      stopped = restarted(stopped, Format.all[index / (gap * gap) % 2], options.settings())
    }

    expect stopped.look_up(message) == steady.look_up(message)
    expect stopped.add(message) == steady.add(message)
    expect stopped.save_bytes() == steady.save_bytes()
  }
}
