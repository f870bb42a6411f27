// Keeps a miner between runs, as a program that imports the package would.

import drain { Miner, Settings }

type Format = json | bytes

fn save(miner: Miner, format: Format) -> List<u8> {
  match format {
    :json => miner.save_json().into_bytes()
    :bytes => miner.save_bytes()
  }
}

fn trained(settings: Settings, messages: [Str]) -> Miner {
  var miner = Miner.new(settings)
  for message in messages { _ = miner.add(message) }
  miner
}

fn digits() -> Settings { Settings { is_variable: drain.has_digit } }

fn bank() -> Miner {
  messages = ["CARD PAYMENT TO TESCO 12.40", "ATM WITHDRAWAL 50.00", "CARD PAYMENT TO ALDI 7.15"]
  trained(digits(), messages)
}

const bank_json: Text = `{"leading_words":1,"max_branches":100,"messages_seen":3,`
  + `"evicted_clusters":0,"evicted_messages":0,"next_id":3,"clusters":[`
  + `{"template":{"cluster_id":2,"version":1,"tokens":[{"word":"ATM"},{"word":"WITHDRAWAL"},`
  + `{"slot":"marked"}]},"count":1,"keys":["ATM"]},`
  + `{"template":{"cluster_id":1,"version":2,"tokens":[{"word":"CARD"},{"word":"PAYMENT"},`
  + `{"word":"TO"},{"slot":"learned"},{"slot":"marked"}]},"count":2,"keys":["CARD"]}]}`

test "a save has the totals, and the clusters with the longest waiting first" {
  expect bank().save_json() == bank_json
}

test "a save grows with the live clusters, and not with the messages seen" {
  format = each(Format.all)
  var miner = Miner.new(Settings { max_clusters: 2, threshold: 1.0 })
  sizes = [1_000, 4_000].map(count => {
    for index in 0..count { _ = miner.add("job {index.zero_pad(4)}") }
    save(miner, format).size
  })

  // Only the numbers get longer.
  expect sizes[0] <= sizes[1] <= sizes[0] + 10
}
