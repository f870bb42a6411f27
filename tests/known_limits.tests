// The limits of grouping that README.md gives, each with what it says to do about it. The
// one on full leaves is in test/large.stet.

import drain { Miner, Settings }
import ./helpers { Format, digits, restarted, shop_name, summary, trained }

test "a repeated message leaves a cluster that fits it for a closer one, unless a word is kept" {
  first = "CARD PAYMENT AT TESCO YORK"
  messages = [first, "CARD PAYMENT TO ALDI LEEDS", "CARD REFUND AT TESCO YORK"]
  format = each(Format.all)

  var miner = restarted(trained(Settings {}, messages), format, Settings {})
  widened = miner.add(first)
  expect widened.change == :widened and widened.template.cluster_id == 2
  expect summary(miner.clusters())
    == ["1 x2: CARD PAYMENT <*> <*> <*>", "2 x2: CARD <*> AT TESCO YORK"]

  keeping = Settings { kept_words: Set.of(["REFUND"]) }
  miner = restarted(trained(keeping, messages), format, keeping)
  stayed = miner.add(first)
  expect stayed.change == :unchanged and stayed.template.cluster_id == 1
  expect miner.clusters().map(cluster => cluster.count) == [3, 1]
}

test "a cluster's own message may not join it after a load that's stricter, or that marks less" {
  format = each(Format.all)
  errors = trained(Settings {}, ["error 404 on login", "error 500 on login"])
  var miner = restarted(errors, format, Settings { threshold: 0.9 })
  _ = miner.add("error 404 on login")
  expect summary(miner.clusters()) == ["1 x2: error <*> on login", "2 x1: error 404 on login"]

  miner = restarted(trained(digits(), ["took 1 2 3"]), format, Settings {})
  _ = miner.add("took 1 2 3")
  expect summary(miner.clusters()) == ["1 x1: took <*> <*> <*>", "2 x1: took 1 2 3"]
}

test "a kept word that's left out at a load is widened away for good" {
  format = each(Format.all)
  keeping = Settings { kept_words: Set.of(["up", "down"]) }
  var miner = restarted(trained(keeping, ["link is up", "link is up"]), format, Settings {})
  _ = miner.add("link is down")
  miner = restarted(miner, format, keeping)
  _ = miner.add("link is up")
  expect summary(miner.clusters()) == ["1 x3: link is <*>", "2 x1: link is up"]
}

fn clusters_of_102_shops(settings: Settings) -> Int {
  var miner = Miner.new(settings)
  for number in 0..102 { _ = miner.add("{shop_name(number)} CARD PAYMENT 3.00") }
  miner.clusters().size
}

test "leading words merge once the branches are used up, unless they're kept or there are more" {
  expect clusters_of_102_shops(digits()) == 101
  expect clusters_of_102_shops(Settings { ..digits(), kept_words: Set.of([shop_name(101)]) }) == 102
  expect clusters_of_102_shops(Settings { ..digits(), max_branches: 102 }) == 102
}
