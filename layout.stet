// Splits a message into words and the whitespace around them, and puts it together again.

const whitespace = ascii_set_where(byte => byte.is_space())

// The whitespace that isn't the usual kind, which is one space between words and none at either
// end. A key is the number of words that come before that whitespace.
pub type Spacing = Map<Int, Text>

pub data Layout { words: List<Str>, spacing: Spacing }

pub fn split(message: Str) -> Layout {
  // The words are the runs of bytes between ASCII whitespace, as std defines them.
  claim result.words == message.bytes.word_list()
  claim every word in result.words { is_one_word(word.bytes) }
  claim joined(result.words, result.spacing) == message.bytes
  claim every position, _ in result.spacing { 0 <= position <= result.words.size }

  var words = List<Str>(), spacing = Spacing(), at = 0
  loop {
    invariant words + message.bytes[at..].word_list() == message.bytes.word_list()
    invariant every word in words { is_one_word(word.bytes) }
    invariant joined_up_to(words, spacing, words.size) == message.bytes[..at]
    invariant every position, _ in spacing { 0 <= position < words.size }
    decreases message.size - at

    spec words_before = words
    spec spacing_before = spacing
    start = message.bytes.skip(at, whitespace)
    gap = message[at..start]
    if start == message.size {
      if not gap.is_empty() { spacing[words.size] = gap }
      proof later_parts_are_ignored(words_before, spacing_before, words, spacing, words.size)
      return Layout { words, spacing }
    }

    if gap != usual_gap_before(words.size) { spacing[words.size] = gap }
    at = start + message.bytes[start..].find_in_or_end(whitespace)
    words.push(message[start..at])
    proof later_parts_are_ignored(words_before, spacing_before, words, spacing, words.size - 1)
  }
}

pub fn join(words: [Str], spacing: Spacing) -> Text {
  claim result.bytes == joined(words, spacing)

  var message = ""
  for position, word in words {
    invariant message.bytes == joined_up_to(words, spacing, position)

    message.add(spacing.get(position) else usual_gap_before(position))
    message.add(word)
  }

  if spacing.get(words.size) is some(gap) { message.add(gap) }
  message
}

// Whether `split` could return this as one word.
pub fn is_word(text: Str) -> Bool {
  claim result == is_one_word(text.bytes)

  not text.is_empty() and not text.bytes.any(byte => byte.is_space())
}

pub fn has_digit(word: Str) -> Bool { word.bytes.any(byte => byte.is_digit()) }

fn usual_gap_before(position: Int) -> Str {
  if position == 0 { "" } else { " " }
}

pub spec fn is_one_word(text: [u8]) -> Bool {
  text.size > 0 and every byte in text { byte is not ' ' | '\t' | '\n' | '\r' | 12 }
}

// The text that some words and their spacing stand for.
pub spec fn joined(words: [Str], spacing: Spacing) -> [u8] {
  text = joined_up_to(words, spacing, words.size)
  if spacing.get(words.size) is some(gap) { text + gap.bytes } else { text }
}

// The first `count` words, each with the whitespace before it.
spec fn joined_up_to(words: [Str], spacing: Spacing, count: Int) -> [u8] {
  if count <= 0 or count > words.size { return [] }
  last = count - 1
  gap: [u8] = if spacing.get(last) is some(text) {
    text.bytes
  } else if last == 0 {
    []
  } else {
    [' ']
  }

  joined_up_to(words, spacing, last) + gap + words[last].bytes
}

proof fn later_parts_are_ignored(
  words: [Str],
  spacing: Spacing,
  more_words: [Str],
  more_spacing: Spacing,
  count: Int,
) {
  require 0 <= count <= words.size, count <= more_words.size
  require every i in 0..count {
    words[i] == more_words[i] and spacing.get(i) == more_spacing.get(i)
  }

  claim joined_up_to(words, spacing, count) == joined_up_to(more_words, more_spacing, count)
}
