// What the tests of saves and restarts have in common.

import drain { Cluster, LoadError, Loaded, Miner, Settings }

pub type Format = json | bytes

pub fn save(miner: Miner, format: Format) -> List<u8> {
  match format {
    :json => miner.save_json().into_bytes()
    :bytes => miner.save_bytes()
  }
}

pub fn load(saved: [u8], format: Format, settings: Settings) -> Loaded fails LoadError {
  match format {
    :json => Miner.load_json(saved, settings)
    :bytes => Miner.load_bytes(saved, settings)
  }
}

pub fn summary(clusters: [Cluster]) -> List<Text> {
  clusters.map(each => "{each.template.cluster_id} x{each.count}: {each.template}")
}

pub fn trained(settings: Settings, messages: [Str]) -> Miner {
  var miner = Miner.new(settings)
  for message in messages { _ = miner.add(message) }
  miner
}

pub fn digits() -> Settings { Settings { is_variable: drain.has_digit } }
