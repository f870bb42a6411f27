// A word that starts with # is marked.
pub fn words(message: Str) -> List<Word> {
  message.words().map(text => Word { text, is_marked: text.starts_with("#") })
}

// A learned slot is written *, and a marked one #.
fn tokens(pattern: Str) -> List<Token> {
  pattern.words().map(text => match text {
    "*" => Token.slot(:learned)
    "#" => Token.slot(:marked)
    else => Token.word(text)
  })
}

expect first_tokens(words("took #12 ms")) == tokens("took # ms")

test "the similarity is the share of fixed words that agree" {
  expect fit(tokens("a b c d"), words("a b c d")) == Fit { similarity: 1.0, changes: 0 }
  expect fit(tokens("a b c d"), words("a x c #1")) == Fit { similarity: 0.5, changes: 2 }
  expect fit(tokens("a b c d"), words("b c d a")) == Fit { similarity: 0.0, changes: 4 }
}

test "a learned slot counts against any word, and needs no change" {
  expect fit(tokens("a * * *"), words("a b * #1")) == Fit { similarity: 0.25, changes: 0 }
}

test "a marked slot is left out only if the word is marked too" {
  expect fit(tokens("# # a b"), words("#1 #2 a x")) == Fit { similarity: 0.5, changes: 1 }
  expect fit(tokens("# a"), words("x a")) == Fit { similarity: 0.5, changes: 1 }
}

test "with nothing to compare, the fit is perfect" {
  expect fit(tokens("# #"), words("#1 #2")) == Fit { similarity: 1.0, changes: 0 }
  expect fit([], []) == Fit { similarity: 1.0, changes: 0 }
}

test "widening turns each token that differs into a learned slot" {
  expect widened(tokens("a b c # # *"), words("a x #1 #2 y z")) == tokens("a * * # * *")
  expect widened(tokens("a # *"), words("a #1 z")) is none
}
