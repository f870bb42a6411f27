// What a save holds, how it's written and read as JSON or bytes, and the terms for a sound one.

import bytes { Bytes }
import json { Json }
import ./layout
import ./limit { Limit }
import ./matching
import ./template { Template, Token }

// `keys` has the leading words that the cluster is filed under, with none for a wildcard. They
// can't be worked out again, since they depend on which branches there were when it was created.
pub data SavedCluster { template: Template, count: Int, keys: List<Text?> }

// The two settings are those that shaped the tree. The clusters are in the order of eviction, so
// the first has waited longest for a message.
pub data Save {
  leading_words: Size,
  max_branches: Limit,
  messages_seen: Int,
  evicted_clusters: Int,
  evicted_messages: Int,
  next_id: Int,
  clusters: List<SavedCluster>,
}

Save is Json { is_saved = true }
Save is Bytes

// Why a miner couldn't be loaded. The first two come from reading, and the rest from `load` in
// miner/loading.stet, which gives their order.
pub type LoadError =
  | cut_short
  | not_a_save(reason: Text)
  | wrong_counts
  | full_counter
  | repeated_id(Int)
  | unissued_id(Int)
  | wrong_next_id(Int)
  | not_a_word(Text)
  | wrong_version(cluster_id: Int)
  | misfiled(cluster_id: Int)
  | too_many_branches
  | different_leading_words(saved: Int)
  | different_max_branches(saved: Int)
  | marked_word(Text)

LoadError is Shown {
  fn text(self) -> Text {
    match self {
      :cut_short => "the save is cut short"
      :not_a_save(reason) => "this isn't a saved miner: {reason}"
      :wrong_counts => "the save's counts don't add up"
      :full_counter => "the save has no room to count another message"
      :repeated_id(id) => "the save has two clusters with the id {id}"
      :unissued_id(id) => "the save has a cluster with the id {id}, which it hasn't issued yet"
      :wrong_next_id(id) => "the save's next id, {id}, doesn't follow its live and evicted clusters"
      :not_a_word(word) => "the save's fixed word \"{word}\" is empty or has whitespace in it"
      :wrong_version(id) => "the version of cluster {id} doesn't fit its count and its slots"
      :misfiled(id) => "the keys that cluster {id} is filed under don't fit its template"
      :too_many_branches => "a node of the save's tree has more branches than its limit"
      :different_leading_words(saved) => "leading_words has to be {saved}, as it was in the save"
      :different_max_branches(saved) => "max_branches has to be {saved}, as it was in the save"
      :marked_word(word) => "is_variable marks \"{word}\", which is a saved template's fixed word"
    }
  }
}

// Stet's reader of bytes doesn't say why it refuses them. So a save starts with this and the size
// of the rest, which tell one that was cut short from something else.
const signature: Str = "drain miner\n"

pub fn Save.to_json(self) -> Text {
  claim identical(Save.from_json(result), self)

  json.encode(self)
}

pub fn Save.to_bytes(self) -> List<u8> {
  claim identical(Save.from_bytes(result), self)

  body = bytes.encode(self)
  var saved = copy signature.bytes
  saved.put_le64(u64(body.size))
  saved + body
}

pub fn Save.from_json(saved: [u8]) -> Save fails LoadError {
  json.decode_saved<Save>(saved) catch e {
    if e.cause is :not_json and ends_too_soon(saved, e.offset) { fail :cut_short }
    fail :not_a_save("{e}")
  }
}

// A syntax error is reported at the end of JSON that's cut short, unless the cut is inside a null.
// One that's inside a character has no offset.
fn ends_too_soon(text: [u8], error_offset: Size?) -> Bool {
  offset = error_offset else return text.trim_partial_char().size < text.size
  text.slice(offset, text.size) is some(rest) and "null".bytes.starts_with(rest)
}

pub fn Save.from_bytes(saved: [u8]) -> Save fails LoadError {
  if signature.bytes.starts_with(saved) { fail :cut_short }
  rest = saved.strip_prefix(signature) else fail :not_a_save("it doesn't start as one does")
  if rest.size < 8 { fail :cut_short }
  body = rest[8..]
  if u64(body.size) < rest.load_le64(0) { fail :cut_short }
  if u64(body.size) > rest.load_le64(0) { fail :not_a_save("there's more after its end") }
  bytes.try_decode<Save>(body) else fail :not_a_save("its contents can't be read")
}

pub spec fn Save.is_sound(self) -> Bool {
  @has_sound_counts()
    and @next_id == @clusters.size + @evicted_clusters + 1
    and @clusters.all_distinct(each => each.template.cluster_id)
    and every cluster in @clusters {
      1 <= cluster.template.cluster_id < @next_id
        and is_reachable(cluster.template, cluster.count)
        and keys_fit(cluster.keys, cluster.template.tokens.value, @leading_words)
    }
}

pub spec fn Save.has_sound_counts(self) -> Bool {
  @clusters.sum(each => each.count) + @evicted_messages == @messages_seen
    and 0 <= @evicted_clusters <= @evicted_messages
    and (@evicted_clusters == 0) == (@evicted_messages == 0)
    and every cluster in @clusters { cluster.count >= 1 }
}

// Whether this many messages could have led to the template's words and version.
pub spec fn is_reachable(template: Template, count: Int) -> Bool {
  learned = matching.learned_count(template.tokens.value)
  1 <= template.version <= count
    and template.version <= learned + 1
    and (template.version == 1) == (learned == 0)
    and every token in template.tokens.value {
      if token is :word(word) { layout.is_one_word(word.bytes) }
    }
}

// Whether there's a key for each leading word, which is a wildcard or a fixed word with no digit.
pub spec fn keys_fit(keys: [Text?], tokens: [Token], leading_words: Int) -> Bool {
  keys.size == min(leading_words, tokens.size) and every i, key in keys {
    if key is some(text) {
      tokens[i] is :word(word) and word == text and not layout.has_digit(text)
    }
  }
}
