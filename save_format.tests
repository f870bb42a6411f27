import ./template { Token }

fn cluster(
  id: Int,
  version: Int,
  count: Int,
  tokens: List<Token>,
  keys: List<Text?>,
) -> SavedCluster {
  template = Template { cluster_id: id, version, tokens: Frozen.of(tokens) }
  SavedCluster { template, count, keys }
}

fn sample() -> Save {
  Save {
    leading_words: 2,
    max_branches: 100,
    messages_seen: 9,
    evicted_clusters: 2,
    evicted_messages: 3,
    next_id: 6,
    clusters: [
      cluster(4, 2, 3, [:word("café"), :slot(:learned), :slot(:learned)], ["café", none]),
      cluster(1, 1, 2, [:slot(:marked), :word("\"€\u{1}"), :word("b7")], [none, none]),
      cluster(2, 1, 1, [], []),
    ],
  }
}

test "a save reads back as it was written" {
  expect Save.from_json(sample().to_json()) == sample()
  expect Save.from_json(json.pretty(sample().to_json()) + "\n") == sample()
  expect Save.from_bytes(sample().to_bytes()) == sample()
}

test "a save that's cut at any point is said to be cut short" {
  text = sample().to_json()
  for size in 0..text.size { expect Save.from_json(text.bytes[..size]) fails :cut_short }
  saved = sample().to_bytes()
  for size in 0..saved.size { expect Save.from_bytes(saved[..size]) fails :cut_short }
}

test "other things are said not to be a save" {
  template = sample().clusters[0].template
  other = each(
    concat([json.encode(template)]),
    bytes.encode(template),
    concat(["\{}"]),
    concat(["hello"]),
  )
  expect Save.from_json(other) fails :not_a_save(_)
  expect Save.from_bytes(other) fails :not_a_save(_)
}

test "a save in the other format, or with more after it, is refused" {
  expect Save.from_json(sample().to_bytes()) fails :not_a_save(_)
  expect Save.from_bytes(sample().to_json()) fails :not_a_save(_)
  expect Save.from_json(sample().to_json() + "x") fails :not_a_save(_)
  expect Save.from_bytes(concat([sample().to_bytes(), "x"])) fails :not_a_save(_)
}

test "an error in JSON says where it is" {
  edited = sample().to_json().replace(`"count":2`, `"count":"two"`)
  _ = Save.from_json(edited) catch e {
    expect "{e}" == `this isn't a saved miner: "clusters[1].count": must be a whole number`
    return
  }

  panic("it should have been refused")
}

test "a sound save passes its check" { sample().check() }

test "counts that don't add up are refused" {
  var save = sample()
  wrong = each(Int.min_value(), -1, 0, 1, 7, Int.max_value())
  match each(0..3) {
    0 => save.messages_seen = wrong
    1 => save.evicted_messages = wrong
    else => save.clusters[0].count = wrong
  }

  expect save.check() fails :wrong_counts
}

test "a cluster with no messages is refused, even if the total is right" {
  var save = sample()
  count = each(-1, 0)
  save.clusters[2].count = count
  save.clusters[1].count = 3 - count
  expect save.check() fails :wrong_counts
}

test "counts whose sum would wrap around to the total are refused" {
  var save = sample()
  save.clusters[0].count = Int.max_value()
  save.clusters[1].count = Int.max_value()
  save.clusters[2].count = 8
  expect save.check() fails :wrong_counts
}

test "evicted clusters and evicted messages have to agree" {
  evicted_clusters = each(Int.min_value(), -1, 0, 4, Int.max_value())
  expect Save { ..sample(), evicted_clusters }.check() fails :wrong_counts
}

test "one id twice is refused" {
  var save = sample()
  save.clusters[2].template.cluster_id = 4
  expect save.check() fails LoadError.repeated_id(4)
}

test "an id that the miner hasn't issued is refused" {
  var save = sample()
  id = each(Int.min_value(), 0, 6, Int.max_value())
  save.clusters[1].template.cluster_id = id
  expect save.check() fails LoadError.unissued_id(id)
}

// The id 5 went to a cluster that has been evicted.
expect Save { ..sample(), next_id: each(5, 7, Int.max_value()) }.check() fails :wrong_next_id(_)

test "a fixed word that no message could have is refused" {
  var save = sample()
  word: Text = each("", " ", "A M", "A\tM", "A\n", "\rM", "A\u{c}M")
  save.clusters[1].template.tokens = Frozen.of([:slot(:marked), :word("up"), :word(word)])
  expect save.check() fails LoadError.not_a_word(word)
}

test "a version that the cluster can't have reached is refused" {
  var save = sample()
  (index, version) =
    each((0, 1), (0, 4), (0, Int.max_value()), (1, 0), (1, 2), (1, Int.min_value()))
  save.clusters[index].template.version = version
  id = save.clusters[index].template.cluster_id
  expect save.check() fails LoadError.wrong_version(id)
}

test "a cluster can't have more versions than messages" {
  var save = sample()
  save.clusters[0].template.version = 3
  save.check()

  save.clusters[0].count = 2
  save.messages_seen = 8
  expect save.check() fails LoadError.wrong_version(4)
}

test "keys that don't fit the template are refused" {
  var save = sample()
  keys: List<List<Text?>> = [[], ["café"], ["café", none, none], ["tea", none], ["café", "x"]]
  save.clusters[0].keys = each(keys)
  expect save.check() fails LoadError.misfiled(4)
}

test "a word with a digit can't have a branch" {
  var save = sample()
  save.clusters[2] = cluster(2, 1, 1, [:word("b7")], ["b7"])
  expect save.check() fails LoadError.misfiled(2)
}
