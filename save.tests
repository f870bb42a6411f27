import ./template { Token }

fn cluster(
  id: Int,
  version: Int,
  count: Int,
  tokens: List<Token>,
  keys: List<Text?>,
) -> SavedCluster {
  template = Template { cluster_id: id, version, tokens: Frozen.of(tokens) }
  SavedCluster { template, count, keys }
}

fn sample() -> Save {
  Save {
    leading_words: 2,
    max_branches: 100,
    messages_seen: 9,
    evicted_clusters: 2,
    evicted_messages: 3,
    next_id: 6,
    clusters: [
      cluster(4, 2, 3, [:word("café"), :slot(:learned), :slot(:learned)], ["café", none]),
      cluster(1, 1, 2, [:slot(:marked), :word("\"€\u{1}"), :word("b7")], [none, none]),
      cluster(2, 1, 1, [], []),
    ],
  }
}

test "a save reads back as it was written" {
  expect Save.from_json(sample().to_json()) == sample()
  expect Save.from_json(json.pretty(sample().to_json()) + "\n") == sample()
  expect Save.from_bytes(sample().to_bytes()) == sample()
}

test "a save that's cut at any point is said to be cut short" {
  text = sample().to_json()
  for size in 0..text.size { expect Save.from_json(text.bytes[..size]) fails :cut_short }
  saved = sample().to_bytes()
  for size in 0..saved.size { expect Save.from_bytes(saved[..size]) fails :cut_short }
}

test "other things are said not to be a save" {
  template = sample().clusters[0].template
  other = each(
    concat([json.encode(template)]),
    bytes.encode(template),
    concat(["\{}"]),
    concat(["hello"]),
  )
  expect Save.from_json(other) fails :not_a_save(_)
  expect Save.from_bytes(other) fails :not_a_save(_)
}

test "a save in the other format, or with more after it, is refused" {
  expect Save.from_json(sample().to_bytes()) fails :not_a_save(_)
  expect Save.from_bytes(sample().to_json()) fails :not_a_save(_)
  expect Save.from_json(sample().to_json() + "x") fails :not_a_save(_)
  expect Save.from_bytes(concat([sample().to_bytes(), "x"])) fails :not_a_save(_)
}

test "an error in JSON says where it is" {
  edited = sample().to_json().replace(`"count":2`, `"count":"two"`)
  _ = Save.from_json(edited) catch e {
    expect "{e}" == `this isn't a saved miner: "clusters[1].count": must be a whole number`
    return
  }

  panic("it should have been refused")
}
