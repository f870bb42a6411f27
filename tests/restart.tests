// Keeps a miner between runs, as a program that imports the package would.

import bytes
import codec
import drain { Loaded, Miner, Settings }
import json
import ./helpers { Format, digits, load, restarted, save, summary, trained }

// What the caller is told, or none if the save loads.
fn refusal(saved: [u8], format: Format, settings: Settings) -> Text? {
  _ = load(saved, format, settings) catch e { return "{e}" }
  none
}

fn bank() -> Miner {
  messages = ["CARD PAYMENT TO TESCO 12.40", "ATM WITHDRAWAL 50.00", "CARD PAYMENT TO ALDI 7.15"]
  trained(digits(), messages)
}

const bank_json: Text = `{"leading_words":1,"max_branches":100,"messages_seen":3,`
  + `"evicted_clusters":0,"evicted_messages":0,"next_id":3,"clusters":[`
  + `{"template":{"cluster_id":2,"version":1,"tokens":[{"word":"ATM"},{"word":"WITHDRAWAL"},`
  + `{"slot":"marked"}]},"count":1,"keys":["ATM"]},`
  + `{"template":{"cluster_id":1,"version":2,"tokens":[{"word":"CARD"},{"word":"PAYMENT"},`
  + `{"word":"TO"},{"slot":"learned"},{"slot":"marked"}]},"count":2,"keys":["CARD"]}]}`

const bank_hex: Text = "647261696e206d696e65720a7f000000000000008742330b3cd93db5687b97c5dab0e80003"
  + "a20341c345e487f183b838afaee6e863c165834341544dc165834a5749544844524157414cc1e437c0598202010161"
  + "4341544d83b838afaee6e865c165834443415244c16583475041594d454e54c1658342544fc1e437c0d1c8c1e437c0"
  + "59820102026144434152440301186400"

fn from_hex(hex: Str) -> List<u8> { codec.from_hex(hex) else panic("it's written in hex") }

test "a save has the totals, and the clusters with the longest waiting first" {
  expect bank().save_json() == bank_json
  expect bank().save_bytes() == from_hex(bank_hex)
}

// A round trip would still pass if a format changed, and left callers' old saves unreadable.
test "a save that an earlier version wrote still loads" {
  loaded =
    each(Miner.load_json(bank_json, digits()), Miner.load_bytes(from_hex(bank_hex), digits()))
  expect loaded.miner.clusters() == bank().clusters() and loaded.miner.messages_seen == 3
}

test "a save grows with the live clusters, and not with the messages seen" {
  format = each(Format.all)
  var miner = Miner.new(Settings { max_clusters: 2, threshold: 1.0 })
  sizes = [1_000, 4_000].map(count => {
    for index in 0..count { _ = miner.add("job {index.zero_pad(4)}") }
    save(miner, format).size
  })

  // Only the numbers get longer.
  expect sizes[0] <= sizes[1] <= sizes[0] + 10
}

test "a loaded miner carries on with the same clusters, ids and counts" {
  var miner = restarted(bank(), each(Format.all), digits())
  message = "CARD PAYMENT TO LIDL  3.00"
  mined = miner.add(message)
  expect mined.template.cluster_id == 1 and mined.template.version == 2
  expect "{mined.template}" == "CARD PAYMENT TO <*> <*>" and mined.change == :unchanged
  expect mined.template.fill(mined.parameters) == message

  paid = miner.add("PAID IN 500.00")
  expect paid.change == :created and paid.template.cluster_id == 3
  expect miner.clusters().map(cluster => cluster.count) == [3, 1, 1] and miner.messages_seen == 5
}

test "the order of eviction is kept, and a lookup isn't part of it" {
  settings = Settings { max_clusters: 2 }
  before = trained(settings, ["disk full", "link is down", "disk full"])
  expect before.look_up("link is down")?.cluster.template.cluster_id == 2

  var miner = restarted(before, each(Format.all), settings)
  mined = miner.add("reboot")
  expect mined.change == :created and mined.template.cluster_id == 3
  expect mined.evicted?.template.cluster_id == 2 and mined.evicted?.count == 1
}

test "a cluster stays under the wildcard, though there's now room for its branch" {
  settings = Settings { max_clusters: 2, max_branches: 1 }
  var unsaved = trained(settings, ["web is up", "cache was cleared"])
  expect unsaved.add("reboot").evicted?.template.cluster_id == 1

  var miner = restarted(unsaved, each(Format.all), settings)
  mined = miner.add("queue was cleared")
  expect mined.change == :widened and mined.template.cluster_id == 2 and mined.template.version == 2
  expect "{mined.template}" == "<*> was cleared" and mined == unsaved.add("queue was cleared")
}

test "lower limits evict from each leaf first, and then from the whole miner" {
  format = each(Format.all)
  exact = Settings { threshold: 1.0 }
  messages = ["reboot", "job done", "disk full", "job lost", "job done", "disk full"]
  saved = save(trained(exact, messages), format)

  three = load(saved, format, Settings { ..exact, max_clusters: 3, max_leaf_clusters: 1 })
  expect summary(three.evicted) == ["4 x1: job lost"]

  two = load(saved, format, Settings { ..exact, max_clusters: 2, max_leaf_clusters: 1 })
  expect summary(two.evicted) == ["1 x1: reboot", "4 x1: job lost"]
  expect summary(two.miner.clusters()) == ["2 x2: job done", "3 x2: disk full"]
  expect two.miner.messages_seen == 6
  expect two.miner.evicted_clusters == 2 and two.miner.evicted_messages == 2

  var miner = restarted(two.miner, format, exact)
  mined = miner.add("job lost")
  expect mined.change == :created and mined.template.cluster_id == 5
}

test "settings that don't suit the save are refused, and a new threshold applies" {
  format = each(Format.all)
  before = trained(Settings {}, ["error 404 on login"])
  saved = save(before, format)
  expect refusal(saved, format, digits())
    == `is_variable marks "404", which is a saved template's fixed word`
  expect refusal(saved, format, Settings { leading_words: 2 })
    == "leading_words has to be 1, as it was in the save"
  expect refusal(saved, format, Settings { max_branches: each(5, 101) })
    == "max_branches has to be 100, as it was in the save"

  var miner = restarted(before, format, Settings { threshold: 0.9 })
  mined = miner.add("error 500 on login")
  expect mined.change == :created and mined.template.cluster_id == 2
}

test "a marked word is refused even in a cluster that the load would evict" {
  format = each(Format.all)
  saved = save(trained(Settings {}, ["error 404", "reboot"]), format)
  expect load(saved, format, Settings { ..digits(), max_clusters: 1 }) fails :marked_word("404")
}

test "a marking function that marks no fixed word applies to later messages" {
  before = trained(Settings {}, ["error 404 on login", "error 500 on login"])
  var miner = restarted(before, each(Format.all), digits())
  mined = miner.add("error 503 on login")
  expect mined.template.cluster_id == 1 and mined.template.version == 2
  expect "{mined.template}" == "error <*> on login" and mined.change == :unchanged
  expect "{miner.add("took 12 ms").template}" == "took <*> ms"
}

test "the kept words of each load apply to later messages, and leave the clusters as they are" {
  format = each(Format.all)
  before = trained(Settings {}, ["link is up", "link is down"])
  var miner = restarted(before, format, Settings { kept_words: Set.of(["up", "down"]) })
  expect summary(miner.clusters()) == ["1 x2: link is <*>"]
  expect save(miner, format) == save(before, format)
  expect miner.look_up("link is down") is none

  down = miner.add("link is down")
  expect down.change == :created and down.template.cluster_id == 2
  slow = miner.add("link is slow")
  expect slow.change == :unchanged and slow.template.cluster_id == 1

  miner = restarted(miner, format, Settings {})
  up = miner.add("link is up")
  expect up.change == :unchanged and up.template.cluster_id == 1
  down_again = miner.add("link is down")
  expect down_again.change == :unchanged and down_again.template.cluster_id == 2
}

test "a saved template's word is kept just if the load keeps it" {
  format = each(Format.all)
  keeping = Settings { kept_words: Set.of(["up"]) }
  before = trained(each(Settings {}, keeping), ["link is up"])

  var miner = restarted(before, format, keeping)
  expect miner.add("link is slow").change == :created
  miner = restarted(before, format, Settings {})
  expect miner.add("link is slow").change == :widened
}

test "a miner that has seen nothing loads" {
  var miner = restarted(Miner.new(), each(Format.all), Settings {})
  mined = miner.add("reboot")
  expect mined.change == :created and mined.template.cluster_id == 1
}

test "lookups in a loaded miner leave its save as it was" {
  format = each(Format.all)
  miner = restarted(bank(), format, digits())
  before = save(miner, format)

  message = "CARD PAYMENT TO LIDL  3.00"
  found = miner.look_up(message) else panic("it fits cluster 1")
  parameters = found.parameters else panic("the template needn't change")
  template = found.cluster.template
  expect template.cluster_id == 1 and template.version == 2 and found.cluster.count == 2
  expect parameters.values == ["LIDL", "3.00"] and template.fill(parameters) == message

  expect miner.look_up("CARD REFUND TO ALDI 7.15") == drain.Found { ..found, parameters: none }
  expect miner.look_up("PAID IN 500.00") is none
  expect save(miner, format) == before
}

test "a save that's empty or cut short is refused" {
  format = each(Format.all)
  saved = save(bank(), format)
  for size in 0..saved.size {
    expect refusal(saved[..size], format, digits()) == "the save is cut short"
  }
}

test "a saved template isn't a saved miner" {
  template = bank().clusters()[0].template
  expect Miner.load_json(json.encode(template), digits()) fails :not_a_save(_)
  expect Miner.load_bytes(bytes.encode(template), digits()) fails :not_a_save(_)
}

// What the caller is told of the bank's save in each format, once it has been edited.
fn refusals(in_json: (Str, Str), in_hex: (Str, Str)) -> List<Text?> {
  [
    refusal(bank_json.replace(in_json.0, in_json.1), :json, digits()),
    refusal(from_hex(bank_hex.replace(in_hex.0, in_hex.1)), :bytes, digits()),
  ]
}

test "a save that was edited to break a rule is refused, and the error says which" {
  // In bytes, a cluster's id, version and count come just before its list of keys.
  expect refusals((`"count":2`, `"count":7`), ("01020261", "01020761"))
    .all(told => told == "the save's counts don't add up")
  expect refusals((`"cluster_id":2`, `"cluster_id":1`), ("02010161", "01010161"))
    .all(told => told == "the save has two clusters with the id 1")
  expect refusals((`"cluster_id":2`, `"cluster_id":3`), ("02010161", "03010161"))
    .all(told => told == "the save has a cluster with the id 3, which it hasn't issued yet")
  expect refusals(("ATM", "A M"), ("41544d", "41204d"))
    .all(told => told == `the save's fixed word "A M" is empty or has whitespace in it`)
}

test "a save with too many branches is refused, even if the load would evict their clusters" {
  saved = trained(Settings {}, ["a x", "b x", "c x"]).save_json()
  edited = saved.replace(`"max_branches":100`, `"max_branches":2`)
  settings = Settings { max_branches: 2, max_clusters: each(1, 3) }
  expect Miner.load_json(edited, settings) fails :too_many_branches
}

test "a save that couldn't count another message is refused" {
  most = Int.max_value()
  edited = bank_json
    .replace(`"messages_seen":3`, "\"messages_seen\":{most}")
    .replace(`"count":2`, "\"count\":{most - 1}")
  expect Miner.load_json(edited, digits()) fails :full_counter
}

test "whatever loads after a byte has changed keeps the rules" {
  format = each(Format.all)
  settings = Settings { ..digits(), leading_words: 2, max_branches: 2, max_clusters: 3 }
  messages = ["a b c", "a b d", "x7 b", "", "a c 1", "a d 2", "a b c"]
  saved = save(trained(settings, messages), format)
  replacements: List<u8> = [0, 1, 2, 3, 4, ' ', 0xe0, '0', '1', '2', '3', '4', '9', '-', 'b']
  for position in 0..saved.size {
    for byte in replacements {
      var damaged = copy saved
      damaged[position] = byte
      loaded = load(damaged, format, Settings { ..settings, max_clusters: 2 }) catch _ { continue }
      expect_rules_kept(loaded, messages)
    }
  }
}

fn expect_rules_kept(take loaded: Loaded, messages: [Str]) {
  var miner = loaded.miner
  var ids = Set.of((miner.clusters() + loaded.evicted).map(cluster => cluster.template.cluster_id))
  for message in messages {
    mined = miner.add(message)
    expect mined.template.fill(mined.parameters) == message
    expect ids.has(mined.template.cluster_id) == (mined.change != :created)
    ids.add(mined.template.cluster_id)

    live = miner.clusters()
    expect live.size <= miner.settings.max_clusters
    expect live.sum(cluster => cluster.count) + miner.evicted_messages == miner.messages_seen
  }

  _ = restarted(miner, :bytes, miner.settings)
}

test "after a crash, the messages since the last save get the same ids and versions again" {
  format = each(Format.all)
  settings = Settings { ..digits(), max_clusters: 2 }
  messages = ["paid ann 5", "disk full", "paid bo 7", "reboot", "disk full", "disk  gone"]
  saved = save(trained(settings, messages[..each(0..=messages.size)]), format)
  var crashed = Miner.new(settings)
  store = messages.map(message => crashed.add(message))

  var miner = load(saved, format, settings).miner
  for mined in store[miner.messages_seen..] {
    expect miner.add(mined.template.fill(mined.parameters)) == mined
  }

  expect save(miner, format) == save(crashed, format)
}
