// Compares a message with a template of the same length, and widens the template to take it in.

import ./template { Token }

// A word of a message. It's marked if the user's function calls it variable.
pub data Word { text: Str, is_marked: Bool }

// How well a message fits a template. `changes` counts the tokens that would have to be widened.
pub data Fit { similarity: F64, changes: Int }

// Returns the tokens of a cluster that has seen only this message.
pub fn first_tokens(words: [Word]) -> List<Token> {
  claim accepts_all(result, words) and is_first(result, words)
  claim learned_count(result) == 0

  words.map(word => if word.is_marked { Token.slot(:marked) } else { Token.word(word.text) })
}

// The similarity is the share of positions at which the message has the template's fixed word.
//
// A marked word in a marked slot is left out of that share. If it counted in favor, a timestamp and
// a process id could make any two short messages alike, and if it counted against, a message that's
// mostly numbers wouldn't even match itself.
pub fn fit(tokens: [Token], words: [Word]) -> Fit {
  require tokens.size == words.size
  claim identical(result.similarity, similarity(tokens, words))
  claim result.changes == change_count(tokens, words)

  var agreeing = 0, compared = 0, changes = 0
  for position, token in tokens {
    invariant agreeing == range_list(0, position).count(i => agrees_at(tokens, words, i))
    invariant compared == range_list(0, position).count(i => not is_left_out(tokens, words, i))
    invariant changes == range_list(0, position).count(i => changes_at(tokens, words, i))

    if not accepts(token, words[position]) {
      changes += 1
    } else if token is :word(_) {
      agreeing += 1
    } else if token is :slot(:marked) {
      continue
    }

    compared += 1
  }

  Fit { similarity: if compared == 0 { 1.0 } else { F64(agreeing) / F64(compared) }, changes }
}

// Returns the tokens with a learned slot wherever they don't accept the message's word, or none if
// they accept them all.
pub fn widened(tokens: [Token], words: [Word]) -> List<Token>? {
  require tokens.size == words.size
  claim (result is none) == accepts_all(tokens, words)
  claim if result is some(wider) { accepts_all(wider, words) }
  claim if result is some(wider) { is_widening(wider, tokens, words) }
  claim if result is some(wider) { learned_count(wider) > learned_count(tokens) }
  claim if result is some(wider) and similarity(tokens, words) > 0.0 {
    any token in wider { token is :word(_) }
  }

  if every position, token in tokens { accepts(token, words[position]) } { return none }

  List.filled_by(tokens.size, position => {
    if accepts(tokens[position], words[position]) { tokens[position] } else { :slot(:learned) }
  })
}

// Whether joining would put one of the message's kept words in a slot, or turn one of the tokens'
// into a slot. A marked word doesn't count, since it would be a slot in a new cluster too.
pub fn loses_kept_word(tokens: [Token], words: [Word], kept_words: Set<Text>) -> Bool {
  require tokens.size == words.size
  claim result == not spares_kept_words(tokens, words, kept_words)

  if kept_words.is_empty() { return false }
  for position, token in tokens {
    word = words[position]
    if token is :word(fixed) {
      if accepts(token, word) { continue }
      if kept_words.has(fixed) { return true }
    }

    if not word.is_marked and kept_words.has(word.text) { return true }
  }

  false
}

fn accepts(token: Token, word: Word) -> Bool {
  match token {
    :word(fixed) => not word.is_marked and fixed == word.text
    :slot(:marked) => word.is_marked
    :slot(:learned) => true
  }
}

// Whether the tokens need no widening for this message.
pub spec fn accepts_all(tokens: [Token], words: [Word]) -> Bool {
  tokens.size == words.size and every position, token in tokens {
    match token {
      :word(fixed) => not words[position].is_marked and fixed == words[position].text
      :slot(origin) => origin is :learned or words[position].is_marked
    }
  }
}

// Whether the tokens are the message's words, with a marked slot for each one that's marked.
pub spec fn is_first(tokens: [Token], words: [Word]) -> Bool {
  tokens.size == words.size and every i, word in words {
    if word.is_marked {
      tokens[i] is :slot(:marked)
    } else {
      tokens[i] is :word(fixed) and fixed == word.text
    }
  }
}

// Whether just the tokens that have to change for this message have become learned slots.
pub spec fn is_widening(wider: [Token], tokens: [Token], words: [Word]) -> Bool {
  wider.size == tokens.size and every i in 0..tokens.size {
    if changes_at(tokens, words, i) { wider[i] is :slot(:learned) } else { wider[i] == tokens[i] }
  }
}

// Whether the tokens and the message agree wherever either has a kept word that isn't marked.
pub spec fn spares_kept_words(tokens: [Token], words: [Word], kept_words: Set<Text>) -> Bool {
  every i, word in words {
    if kept_words.has(word.text) and not word.is_marked
        or tokens.get(i) is some(:word(fixed)) and kept_words.has(fixed) {
      agrees_at(tokens, words, i)
    }
  }
}

pub spec fn learned_count(tokens: [Token]) -> Int {
  tokens.count(token => token is :slot(:learned))
}

// The similarity, as README.md defines it.
pub spec fn similarity(tokens: [Token], words: [Word]) -> F64 {
  require tokens.size <= Int.max_value()
  claim result >= 0.0

  agreeing = range_list(0, tokens.size).count(i => agrees_at(tokens, words, i))
  compared = range_list(0, tokens.size).count(i => not is_left_out(tokens, words, i))
  if compared == 0 { 1.0 } else { F64(agreeing) / F64(compared) }
}

// How many tokens would become learned slots.
pub spec fn change_count(tokens: [Token], words: [Word]) -> Int {
  range_list(0, tokens.size).count(i => changes_at(tokens, words, i))
}

spec fn agrees_at(tokens: [Token], words: [Word], i: Int) -> Bool {
  tokens.get(i) is some(:word(fixed))
    and words.get(i) is some(word)
    and word.text == fixed
    and not word.is_marked
}

spec fn is_left_out(tokens: [Token], words: [Word], i: Int) -> Bool {
  tokens.get(i) is some(:slot(:marked)) and words.get(i) is some(word) and word.is_marked
}

spec fn changes_at(tokens: [Token], words: [Word], i: Int) -> Bool {
  tokens.get(i) is not some(:slot(:learned))
    and not agrees_at(tokens, words, i)
    and not is_left_out(tokens, words, i)
}
