// What's saved of a miner, and how that's written as JSON or as bytes.

import bytes { Bytes }
import json { Json }
import ./template { Template }

// `keys` has the leading words that the cluster is filed under, with none for a wildcard. They
// can't be worked out again, since they depend on which branches there were when it was created.
pub data SavedCluster { template: Template, count: Int, keys: List<Text?> }

// The two settings are those that shaped the tree. The clusters are in the order of eviction, so
// the first has waited longest for a message.
pub data Save {
  leading_words: Int,
  max_branches: Int,
  messages_seen: Int,
  evicted_clusters: Int,
  evicted_messages: Int,
  next_id: Int,
  clusters: List<SavedCluster>,
}

Save is Json { is_saved = true }
Save is Bytes

// Stet's reader of bytes doesn't say why it refuses them. So a save starts with this and the size
// of the rest, which tell one that was cut short from something else.
const signature: Str = "drain miner\n"

pub fn Save.to_json(self) -> Text { json.encode(self) }

pub fn Save.to_bytes(self) -> List<u8> {
  body = bytes.encode(self)
  var saved = copy signature.bytes
  saved.put_le64(u64(body.size))
  saved + body
}
