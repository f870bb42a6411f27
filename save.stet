// What's saved of a miner, and how that's written and read as JSON or as bytes.

import bytes { Bytes }
import json { Json }
import ./template { Template }
import ./tree { Limit }

// `keys` has the leading words that the cluster is filed under, with none for a wildcard. They
// can't be worked out again, since they depend on which branches there were when it was created.
pub data SavedCluster { template: Template, count: Int, keys: List<Text?> }

// The two settings are those that shaped the tree. The clusters are in the order of eviction, so
// the first has waited longest for a message.
pub data Save {
  leading_words: Size,
  max_branches: Limit,
  messages_seen: Int,
  evicted_clusters: Int,
  evicted_messages: Int,
  next_id: Int,
  clusters: List<SavedCluster>,
}

Save is Json { is_saved = true }
Save is Bytes

// Why a miner couldn't be loaded.
pub type LoadError = cut_short | not_a_save(reason: Text)

LoadError is Shown {
  fn text(self) -> Text {
    match self {
      :cut_short => "the save is cut short"
      :not_a_save(reason) => "this isn't a saved miner: {reason}"
    }
  }
}

// Stet's reader of bytes doesn't say why it refuses them. So a save starts with this and the size
// of the rest, which tell one that was cut short from something else.
const signature: Str = "drain miner\n"

pub fn Save.to_json(self) -> Text { json.encode(self) }

pub fn Save.to_bytes(self) -> List<u8> {
  body = bytes.encode(self)
  var saved = copy signature.bytes
  saved.put_le64(u64(body.size))
  saved + body
}

pub fn Save.from_json(saved: [u8]) -> Save fails LoadError {
  json.decode_saved<Save>(saved) catch e {
    if e.cause is :not_json and ends_too_soon(saved, e.offset) { fail :cut_short }
    fail :not_a_save("{e}")
  }
}

// A syntax error is reported at the end of JSON that's cut short, unless the cut is inside a null.
// One that's inside a character has no offset.
fn ends_too_soon(text: [u8], error_offset: Size?) -> Bool {
  offset = error_offset else return text.trim_partial_char().size < text.size
  text.slice(offset, text.size) is some(rest) and "null".bytes.starts_with(rest)
}

pub fn Save.from_bytes(saved: [u8]) -> Save fails LoadError {
  if signature.bytes.starts_with(saved) { fail :cut_short }
  rest = saved.strip_prefix(signature) else fail :not_a_save("it doesn't start as one does")
  if rest.size < 8 { fail :cut_short }
  body = rest[8..]
  if u64(body.size) < rest.load_le64(0) { fail :cut_short }
  if u64(body.size) > rest.load_le64(0) { fail :not_a_save("there's more after its end") }
  bytes.try_decode<Save>(body) else fail :not_a_save("its contents can't be read")
}
