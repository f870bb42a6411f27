// The saves that this folder's tests share, and a helper for those that are refused.

import codec
import /drain { Miner, Settings, Template, Token }
import /save_format { Save, SavedCluster }
import ../helpers { Format, digits, load, trained }

pub fn cluster(
  id: Int,
  version: Int,
  count: Int,
  tokens: List<Token>,
  keys: List<Text?>,
) -> SavedCluster {
  template = Template { cluster_id: id, version, tokens: Frozen.of(tokens) }
  SavedCluster { template, count, keys }
}

pub fn sample() -> Save {
  Save {
    leading_words: 2,
    max_branches: 100,
    messages_seen: 9,
    evicted_clusters: 2,
    evicted_messages: 3,
    next_id: 6,
    clusters: [
      cluster(4, 2, 3, [:word("café"), :slot(:learned), :slot(:learned)], ["café", none]),
      cluster(1, 1, 2, [:slot(:marked), :word("\"€\u{1}"), :word("b7")], [none, none]),
      cluster(2, 1, 1, [], []),
    ],
  }
}

pub fn bank() -> Miner {
  messages = ["CARD PAYMENT TO TESCO 12.40", "ATM WITHDRAWAL 50.00", "CARD PAYMENT TO ALDI 7.15"]
  trained(digits(), messages)
}

pub const bank_json: Text = `{"leading_words":1,"max_branches":100,"messages_seen":3,`
  + `"evicted_clusters":0,"evicted_messages":0,"next_id":3,"clusters":[`
  + `{"template":{"cluster_id":2,"version":1,"tokens":[{"word":"ATM"},{"word":"WITHDRAWAL"},`
  + `{"slot":"marked"}]},"count":1,"keys":["ATM"]},`
  + `{"template":{"cluster_id":1,"version":2,"tokens":[{"word":"CARD"},{"word":"PAYMENT"},`
  + `{"word":"TO"},{"slot":"learned"},{"slot":"marked"}]},"count":2,"keys":["CARD"]}]}`

pub const bank_hex: Text =
  "647261696e206d696e65720a7f000000000000008742330b3cd93db5687b97c5dab0e80003"
    + "a20341c345e487f183b838afaee6e863c165834341544dc165834a5749544844524157414cc1e437c0598202010161"
    + "4341544d83b838afaee6e865c165834443415244c16583475041594d454e54c1658342544fc1e437c0d1c8c1e437c0"
    + "59820102026144434152440301186400"

pub fn from_hex(hex: Str) -> List<u8> { codec.from_hex(hex) else panic("it's written in hex") }

// A save of "PAID IN 500.00", edited so that its cluster has had this many messages.
pub fn paid_in(count: Int) -> Save {
  var saved = trained(digits(), ["PAID IN 500.00"]).to_save()
  saved.messages_seen = count
  saved.clusters[0].count = count
  saved
}

// What the caller is told, or none if the save loads.
pub fn refusal(saved: [u8], format: Format, settings: Settings) -> Text? {
  _ = load(saved, format, settings) catch e { return "{e}" }
  none
}
