// The shared helpers that only tests need.

import drain { Cluster }

pub fn summary(clusters: [Cluster]) -> List<Text> {
  clusters.map(each => "{each.template.cluster_id} x{each.count}: {each.template}")
}

pub fn trained(settings: Settings, messages: [Str]) -> Miner {
  var miner = Miner.new(settings)
  for message in messages { _ = miner.add(message) }
  miner
}

// Reloads the miner with settings that have room for all of its clusters.
pub fn restarted(miner: Miner, format: Format, settings: Settings) -> Miner {
  loaded = reloaded(miner, format, settings)
  expect loaded.evicted.is_empty()
  loaded.miner
}
