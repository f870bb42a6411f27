// Why a save that can be read may still be refused.

import /drain { LoadError, Loaded, Miner, Settings }
import /save_format { Save }
import ../helpers { Format, digits, load, restarted, save, trained }
import ./samples { bank, bank_hex, bank_json, cluster, from_hex, paid_in, refusal, sample }

fn written(saved: Save, format: Format) -> List<u8> {
  match format {
    :json => saved.to_json().into_bytes()
    :bytes => saved.to_bytes()
  }
}

// Loads the save in each format, with settings that suit it.
fn try_loading(saved: Save) fails LoadError {
  format = each(Format.all)
  _ = load(written(saved, format), format, Settings { leading_words: saved.leading_words })
}

test "a sound save loads" { try_loading(sample()) }

test "counts that don't add up are refused" {
  var saved = sample()
  wrong = each(Int.min_value(), -1, 0, 1, 7, Int.max_value())
  match each(0..3) {
    0 => saved.messages_seen = wrong
    1 => saved.evicted_messages = wrong
    else => saved.clusters[0].count = wrong
  }

  expect not drain.counts_add_up(saved)

  // A load looks at the room to count first.
  error: LoadError = if saved.messages_seen == Int.max_value() {
    :full_counter
  } else {
    :wrong_counts
  }

  expect try_loading(saved) fails (error)
}

test "a cluster with no messages is refused, even if the total is right" {
  var saved = sample()
  count = each(-1, 0)
  saved.clusters[2].count = count
  saved.clusters[1].count = 3 - count
  expect try_loading(saved) fails :wrong_counts
}

test "counts whose sum would wrap around to the total are refused" {
  var saved = sample()
  saved.clusters[0].count = Int.max_value()
  saved.clusters[1].count = Int.max_value()
  saved.clusters[2].count = 8
  expect try_loading(saved) fails :wrong_counts
}

test "evicted clusters and evicted messages have to agree" {
  evicted_clusters = each(Int.min_value(), -1, 0, 4, Int.max_value())
  expect try_loading(Save { ..sample(), evicted_clusters }) fails :wrong_counts
}

test "one id twice is refused" {
  var saved = sample()
  saved.clusters[2].template.cluster_id = 4
  expect try_loading(saved) fails LoadError.repeated_id(4)
}

test "an id that the miner hasn't issued is refused" {
  var saved = sample()
  id = each(Int.min_value(), 0, 6, Int.max_value())
  saved.clusters[1].template.cluster_id = id
  expect try_loading(saved) fails LoadError.unissued_id(id)
}

test "a next id that doesn't follow the clusters is refused" {
  // The id 5 went to a cluster that has been evicted.
  next_id = each(5, 7, Int.max_value())
  expect try_loading(Save { ..sample(), next_id }) fails :wrong_next_id(_)
}

test "a fixed word that no message could have is refused" {
  var saved = sample()
  word: Text = each("", " ", "A M", "A\tM", "A\n", "\rM", "A\u{c}M")
  saved.clusters[1].template.tokens = Frozen.of([:slot(:marked), :word("up"), :word(word)])
  expect try_loading(saved) fails LoadError.not_a_word(word)
}

test "a version that the cluster can't have reached is refused" {
  var saved = sample()
  (index, version) =
    each((0, 1), (0, 4), (0, Int.max_value()), (1, 0), (1, 2), (1, Int.min_value()))
  saved.clusters[index].template.version = version
  id = saved.clusters[index].template.cluster_id
  expect try_loading(saved) fails LoadError.wrong_version(id)
}

test "a cluster can't have more versions than messages" {
  var saved = sample()
  saved.clusters[0].template.version = 3
  try_loading(saved)

  saved.clusters[0].count = 2
  saved.messages_seen = 8
  expect try_loading(saved) fails LoadError.wrong_version(4)
}

test "keys that don't fit the template are refused" {
  var saved = sample()
  keys: List<List<Text?>> = [[], ["café"], ["café", none, none], ["tea", none], ["café", "x"]]
  saved.clusters[0].keys = each(keys)
  expect try_loading(saved) fails LoadError.misfiled(4)
}

test "a word with a digit can't have a branch" {
  var saved = sample()
  saved.clusters[2] = cluster(2, 1, 1, [:word("b7")], ["b7"])
  expect try_loading(saved) fails LoadError.misfiled(2)
}

// Saves that are sound apart from their size, with the messages in live clusters or an evicted one.
fn saves_that_have_seen(seen: Int) -> List<Save> {
  var two_live = Save { ..bank().to_save(), messages_seen: seen }
  two_live.clusters[1].count = seen - 1
  mostly_evicted = Save {
    ..paid_in(1),
    messages_seen: seen,
    evicted_clusters: 1,
    evicted_messages: seen - 1,
    next_id: 3,
  }

  [paid_in(seen), two_live, mostly_evicted]
}

test "a save with more than 10^18 messages is refused, whether they're live or evicted" {
  seen = each(9_223_372_036_854_775_806, 1_000_000_000_000_000_001, Int.max_value())
  saved = each(saves_that_have_seen(seen))
  expect drain.counts_add_up(saved)
  format = each(Format.all)
  expect load(written(saved, format), format, digits()) fails :full_counter
}

test "the same saves load with just 10^18 messages" {
  try_loading(each(saves_that_have_seen(1_000_000_000_000_000_000)))
}

test "a save with 10^18 messages loads and counts on, but then its own save is refused" {
  format = each(Format.all)
  var miner = load(written(paid_in(1_000_000_000_000_000_000), format), format, digits()).miner
  for message in ["PAID IN 1.00", "PAID IN 2.00"] {
    mined = miner.add(message)
    expect mined.template.cluster_id == 1 and mined.change == :unchanged
  }

  expect miner.cluster(1)?.count == 1_000_000_000_000_000_002
  expect miner.messages_seen == 1_000_000_000_000_000_002
  expect load(written(miner.to_save(), format), format, digits()) fails :full_counter
}

test "a save with another fault only has no room to count if it's over the limit" {
  format = each(Format.all)
  limit = 1_000_000_000_000_000_000
  expect load(
    written(Save { ..paid_in(1), messages_seen: limit + 1 }, format),
    format,
    digits(),
  ) fails :full_counter
  expect load(
    written(Save { ..paid_in(1), messages_seen: limit }, format),
    format,
    digits(),
  ) fails :wrong_counts
  expect load(
    written(Save { ..paid_in(1), next_id: Int.max_value() }, format),
    format,
    digits(),
  ) fails :wrong_next_id(_)
}

test "settings that don't suit the save are refused, and a new threshold applies" {
  format = each(Format.all)
  before = trained(Settings {}, ["error 404 on login"])
  saved = save(before, format)
  expect refusal(saved, format, digits())
    == `is_variable marks "404", which is a saved template's fixed word`
  expect refusal(saved, format, Settings { leading_words: 2 })
    == "leading_words has to be 1, as it was in the save"
  expect refusal(saved, format, Settings { max_branches: each(5, 101) })
    == "max_branches has to be 100, as it was in the save"

  var miner = restarted(before, format, Settings { threshold: 0.9 })
  mined = miner.add("error 500 on login")
  expect mined.change == :created and mined.template.cluster_id == 2
}

test "a marked word is refused even in a cluster that the load would evict" {
  format = each(Format.all)
  saved = save(trained(Settings {}, ["error 404", "reboot"]), format)
  expect load(saved, format, Settings { ..digits(), max_clusters: 1 }) fails :marked_word("404")
}

// What the caller is told of the bank's save in each format, once it has been edited.
fn refusals(in_json: (Str, Str), in_hex: (Str, Str)) -> List<Text?> {
  [
    refusal(bank_json.replace(in_json.0, in_json.1), :json, digits()),
    refusal(from_hex(bank_hex.replace(in_hex.0, in_hex.1)), :bytes, digits()),
  ]
}

test "a save that was edited to break a rule is refused, and the error says which" {
  // In bytes, a cluster's id, version and count come just before its list of keys.
  expect refusals((`"count":2`, `"count":7`), ("01020261", "01020761"))
    .all(told => told == "the save's counts don't add up")
  expect refusals((`"cluster_id":2`, `"cluster_id":1`), ("02010161", "01010161"))
    .all(told => told == "the save has two clusters with the id 1")
  expect refusals((`"cluster_id":2`, `"cluster_id":3`), ("02010161", "03010161"))
    .all(told => told == "the save has a cluster with the id 3, which it hasn't issued yet")
  expect refusals(("ATM", "A M"), ("41544d", "41204d"))
    .all(told => told == `the save's fixed word "A M" is empty or has whitespace in it`)
}

test "a save with too many branches is refused, even if the load would evict their clusters" {
  saved = trained(Settings {}, ["a x", "b x", "c x"]).save_json()
  edited = saved.replace(`"max_branches":100`, `"max_branches":2`)
  settings = Settings { max_branches: 2, max_clusters: each(1, 3) }
  expect Miner.load_json(edited, settings) fails :too_many_branches
}

test "a wrong next id, version, key or limit on branches is refused in these words" {
  format = each(Format.all)
  sound = trained(Settings {}, ["disk full", "job done"]).to_save()
  expect refusal(written(Save { ..sound, next_id: 4 }, format), format, Settings {})
    == "the save's next id, 4, doesn't follow its live and evicted clusters"

  var saved = copy sound
  saved.clusters[0].template.version = 2
  expect refusal(written(saved, format), format, Settings {})
    == "the version of cluster 1 doesn't fit its count and its slots"

  saved = copy sound
  saved.clusters[0].keys = ["job"]
  expect refusal(written(saved, format), format, Settings {})
    == "the keys that cluster 1 is filed under don't fit its template"

  saved = Save { ..sound, max_branches: 1 }
  expect refusal(written(saved, format), format, Settings { max_branches: 1 })
    == "a node of the save's tree has more branches than its limit"
}

test "a load with several faults gives the error for the first" {
  format = each(Format.all)
  sound = trained(Settings {}, ["error 404"]).to_save()
  settings = Settings { ..digits(), leading_words: 2, max_branches: 5 }

  full = written(Save { ..sound, messages_seen: 1_000_000_000_000_000_001 }, format)
  expect refusal(full, format, settings) == "the save has no room to count another message"
  miscounted = written(Save { ..sound, messages_seen: 2 }, format)
  expect refusal(miscounted, format, settings) == "the save's counts don't add up"

  saved = written(sound, format)
  expect refusal(saved, format, settings) == "leading_words has to be 1, as it was in the save"
  expect refusal(saved, format, Settings { ..settings, leading_words: 1 })
    == "max_branches has to be 100, as it was in the save"
  expect refusal(saved, format, digits())
    == `is_variable marks "404", which is a saved template's fixed word`
}

test "each fault that's added to a save comes before all that it had" {
  format = each(Format.all)
  var saved = Save { ..trained(Settings {}, ["error 404", "job done"]).to_save(), max_branches: 1 }
  settings = Settings { ..digits(), max_branches: 1 }
  expect load(written(saved, format), format, Settings { max_branches: 1 }) fails :too_many_branches
  expect load(written(saved, format), format, settings) fails :marked_word(_)

  saved.max_branches = 2
  expect load(written(saved, format), format, settings) fails :different_max_branches(_)
  saved.clusters[1].keys = []
  expect load(written(saved, format), format, settings) fails :misfiled(2)
  saved.clusters[1].template.version = 2
  expect load(written(saved, format), format, settings) fails :wrong_version(2)
  saved.clusters[1].template.tokens = Frozen.of([:word("")])
  expect load(written(saved, format), format, settings) fails :not_a_word(_)
  saved.clusters[0].keys = []
  expect load(written(saved, format), format, settings) fails :misfiled(1)
  saved.next_id = 4
  expect load(written(saved, format), format, settings) fails :wrong_next_id(4)
  saved.messages_seen = 3
  expect load(written(saved, format), format, settings) fails :wrong_counts
  saved.clusters[1].template.cluster_id = 1
  expect load(written(saved, format), format, settings) fails :repeated_id(1)
  saved.next_id = 1
  expect load(written(saved, format), format, settings) fails :unissued_id(1)
}

test "whatever loads after a byte has changed keeps the rules" {
  format = each(Format.all)
  settings = Settings { ..digits(), leading_words: 2, max_branches: 2, max_clusters: 3 }
  messages = ["a b c", "a b d", "x7 b", "", "a c 1", "a d 2", "a b c"]
  saved = save(trained(settings, messages), format)
  replacements: List<u8> = [0, 1, 2, 3, 4, ' ', 0xe0, '0', '1', '2', '3', '4', '9', '-', 'b']
  for position in 0..saved.size {
    for byte in replacements {
      var damaged = copy saved
      damaged[position] = byte
      loaded = load(damaged, format, Settings { ..settings, max_clusters: 2 }) catch _ { continue }
      expect_rules_kept(loaded, messages)
    }
  }
}

fn expect_rules_kept(take loaded: Loaded, messages: [Str]) {
  var miner = loaded.miner
  var ids = Set.of((miner.clusters() + loaded.evicted).map(cluster => cluster.template.cluster_id))
  for message in messages {
    mined = miner.add(message)
    expect mined.template.fill(mined.parameters) == message
    expect ids.has(mined.template.cluster_id) == (mined.change != :created)
    ids.add(mined.template.cluster_id)

    live = miner.clusters()
    expect live.size <= miner.settings.max_clusters
    expect live.sum(cluster => cluster.count) + miner.evicted_messages == miner.messages_seen
  }

  _ = restarted(miner, :bytes, miner.settings)
}
