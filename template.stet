// A template, and the parameters that turn it back into a message.

import bytes { Bytes }
import json { Json }
import ./layout { Layout, Spacing }

// Why a position is a slot. It's `marked` while the user's function has marked every word that
// stood there, and otherwise it was `learned` from words that differed.
pub type Origin = marked | learned

// What a template has at the position of one word.
pub type Token = word(Text) | slot(Origin)

// One version of a cluster's wording. It never changes, and a copy shares its tokens, so it's cheap
// to keep one with each message.
pub data Template { cluster_id: Int, version: Int, tokens: Frozen<List<Token>> }

// A template is saved as its parts, since its text would lose some of them.
Template is Json
Template is Bytes

// What a message has that its template doesn't: a value for each slot, in order, and any unusual
// whitespace.
pub data Parameters { values: List<Text>, spacing: Spacing = Map() }

Parameters is Json
Parameters is Bytes

// The parameters can't have come with this template.
pub type FillError = wrong_value_count(slots: Int, values: Int) | misplaced_spacing(Int)

FillError is Shown {
  fn text(self) -> Text {
    match self {
      :wrong_value_count(slots, values) => {
        "the template has {slots.with_noun("slot", "slots")}, and got {values.with_noun("value", "values")}"
      }
      :misplaced_spacing(position) => "the template has no position {position} for whitespace"
    }
  }
}

// This is for people. A message may have "<*>" as a word, which only the tokens tell from a slot.
Template is Shown {
  fn text(self) -> Text {
    @tokens.map(token => if token is :word(word) { word[..] } else { "<*>" }).join(" ")
  }
}

pub fn Template.slot_count(self) -> Int { @tokens.count(token => token is :slot(_)) }

// Returns the message that these parameters were taken from.
pub fn Template.fill(self, parameters: Parameters) -> Text fails FillError {
  claim never panics
  claim succeeds == belong_together(@tokens.value, parameters)
  claim if succeeds { result.bytes == filled(@tokens.value, parameters) }

  slots = @slot_count()
  if parameters.values.size != slots { fail :wrong_value_count(slots, parameters.values.size) }
  for position, _ in parameters.spacing {
    if not 0 <= position <= @tokens.size { fail :misplaced_spacing(position) }
  }

  var words = List<Str>(), used = 0
  for position, token in @tokens.value {
    invariant used == @tokens.value[..position].count(each => each is :slot(_))
    invariant words == substituted(@tokens.value[..position], parameters.values[..used])

    match token {
      :word(word) => words.push(word)
      :slot(_) => {
        words.push(parameters.values[used])
        used += 1
      }
    }
  }

  layout.join(words, parameters.spacing)
}

// Takes the parameters from a message that has all of the tokens' fixed words.
pub fn parameters_of(take message: Layout, tokens: [Token]) -> Parameters {
  proved require message.words.size == tokens.size
  claim result.values.size == tokens.count(token => token is :slot(_))
  claim identical(result.spacing, old message.spacing)
  claim if covers(tokens, old message.words) {
    substituted(tokens, result.values) == old message.words
  }

  var values = List<Text>()
  for position, token in tokens {
    invariant if covers(tokens, message.words) {
      substituted(tokens[..position], values) == message.words[..position]
    }

    if token is :slot(_) { values.push(message.words[position]) }
  }

  Parameters { values, spacing: message.spacing }
}

// Whether the message has each of the tokens' fixed words, in the same place.
pub spec fn covers(tokens: [Token], words: [Str]) -> Bool {
  tokens.size == words.size and every position, token in tokens {
    if token is :word(word) { word == words[position] }
  }
}

pub spec fn belong_together(tokens: [Token], parameters: Parameters) -> Bool {
  parameters.values.size == tokens.count(token => token is :slot(_))
    and every position, _ in parameters.spacing { 0 <= position <= tokens.size }
}

// The message that some tokens and their parameters stand for.
pub spec fn filled(tokens: [Token], parameters: Parameters) -> [u8] {
  layout.joined(substituted(tokens, parameters.values), parameters.spacing)
}

// The tokens' words, with the values in their slots.
pub spec fn substituted(tokens: [Token], values: [Text]) -> [Str] {
  token = tokens.last() else return []
  earlier = tokens[..tokens.size - 1]
  if token is :word(word) { return substituted(earlier, values) + [word[..]] }
  value = values.last() else return []
  substituted(earlier, values[..values.size - 1]) + [value[..]]
}
