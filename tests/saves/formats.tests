// What a save looks like in JSON and in bytes, and what can't be read as one.

import bytes
import json
import /drain { Miner, Settings }
import /save_format { Save }
import ../helpers { Format, digits, save }
import ./samples { bank, bank_hex, bank_json, from_hex, paid_in, refusal, sample }
import ../streams { Options, Small, stream }

test "a save has the totals, and the clusters with the longest waiting first" {
  expect bank().save_json() == bank_json
  expect bank().save_bytes() == from_hex(bank_hex)
}

// A round trip would still pass if a format changed, and left callers' old saves unreadable.
test "a save that an earlier version wrote still loads" {
  loaded =
    each(Miner.load_json(bank_json, digits()), Miner.load_bytes(from_hex(bank_hex), digits()))
  expect loaded.miner.clusters() == bank().clusters() and loaded.miner.messages_seen == 3
}

test "a save grows with the live clusters, and not with the messages seen" {
  format = each(Format.all)
  var miner = Miner.new(Settings { max_clusters: 2, threshold: 1.0 })
  sizes = [1_000, 4_000].map(count => {
    for index in 0..count { _ = miner.add("job {index.zero_pad(4)}") }
    save(miner, format).size
  })

  // Only the numbers get longer.
  expect sizes[0] <= sizes[1] <= sizes[0] + 10
}

test "a save reads back as it was written" {
  expect Save.from_json(sample().to_json()) == sample()
  expect Save.from_json(json.pretty(sample().to_json()) + "\n") == sample()
  expect Save.from_bytes(sample().to_bytes()) == sample()
}

test "a replay gives the same save" (options: Options, seed: u64, max_words: Small) {
  var miner = Miner.new(options.settings()), replay = Miner.new(options.settings())
  for message in stream(seed, max_words) {
    _ = miner.add(message)
    _ = replay.add(message)
  }

  expect miner.save_json() == replay.save_json() and miner.save_bytes() == replay.save_bytes()
}

test "a save that's cut at any point is said to be cut short" {
  text = sample().to_json()
  for size in 0..text.size { expect Save.from_json(text.bytes[..size]) fails :cut_short }
  saved = sample().to_bytes()
  for size in 0..saved.size { expect Save.from_bytes(saved[..size]) fails :cut_short }
}

test "a save that's empty or cut short is refused" {
  format = each(Format.all)
  saved = save(bank(), format)
  for size in 0..saved.size {
    expect refusal(saved[..size], format, digits()) == "the save is cut short"
  }
}

test "other things are said not to be a save" {
  template = sample().clusters[0].template
  other = each(
    concat([json.encode(template)]),
    bytes.encode(template),
    concat(["\{}"]),
    concat(["hello"]),
  )
  expect Save.from_json(other) fails :not_a_save(_)
  expect Save.from_bytes(other) fails :not_a_save(_)
}

test "a saved template isn't a saved miner" {
  template = bank().clusters()[0].template
  expect Miner.load_json(json.encode(template), digits()) fails :not_a_save(_)
  expect Miner.load_bytes(bytes.encode(template), digits()) fails :not_a_save(_)
}

test "a save in the other format, or with more after it, is refused" {
  expect Save.from_json(sample().to_bytes()) fails :not_a_save(_)
  expect Save.from_bytes(sample().to_json()) fails :not_a_save(_)
  expect Save.from_json(sample().to_json() + "x") fails :not_a_save(_)
  expect Save.from_bytes(concat([sample().to_bytes(), "x"])) fails :not_a_save(_)
}

test "an error in JSON says where it is" {
  edited = sample().to_json().replace(`"count":2`, `"count":"two"`)
  _ = Save.from_json(edited) catch e {
    expect "{e}" == `this isn't a saved miner: "clusters[1].count": must be a whole number`
    return
  }

  panic("it should have been refused")
}

test "a number that's too large for an Int can't be read as a save" {
  edited = paid_in(Int.max_value()).to_json().replace("{Int.max_value()}", "9223372036854775808")
  expect Miner.load_json(edited, Settings {}) fails :not_a_save(_)
}
