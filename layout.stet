// Splits a message into words and the whitespace around them, and puts it together again.

const whitespace = ascii_set_where(byte => byte.is_space())

// The whitespace that isn't the usual kind, which is one space between words and none at either
// end. A key is the number of words that come before that whitespace.
pub type Spacing = Map<Int, Text>

pub data Layout { words: List<Str>, spacing: Spacing }

pub fn split(message: Str) -> Layout {
  var words = List<Str>(), spacing = Spacing(), at = 0
  loop {
    start = message.bytes.skip(at, whitespace)
    gap = message[at..start]
    if start == message.size {
      if not gap.is_empty() { spacing[words.size] = gap }
      return Layout { words, spacing }
    }

    if gap != usual_gap_before(words.size) { spacing[words.size] = gap }
    at = start + message.bytes[start..].find_in_or_end(whitespace)
    words.push(message[start..at])
  }
}

pub fn join(words: [Str], spacing: Spacing) -> Text {
  var message = ""
  for position, word in words {
    message.add(spacing.get(position) else usual_gap_before(position))
    message.add(word)
  }

  if spacing.get(words.size) is some(gap) { message.add(gap) }
  message
}

fn usual_gap_before(position: Int) -> Str {
  if position == 0 { "" } else { " " }
}
