test "single spaces between words aren't recorded" {
  layout = split("disk is full")
  expect layout.words == ["disk", "is", "full"] and layout.spacing.is_empty()
}

test "any other whitespace is recorded where it stood" {
  layout = split(" Jan  6\tup now\r\n")
  expect layout.words == ["Jan", "6", "up", "now"]
  expect layout.spacing == Map.of_pairs([(0, " "), (1, "  "), (2, "\t"), (4, "\r\n")])
}

test "a blank message has no words" {
  message = each("", " ", " \t\n")
  layout = split(message)
  expect layout.words.is_empty() and join(layout.words, layout.spacing) == message
}

// A no-break space is often a thousands separator.
expect split("1\u{a0}200 €").words == ["1\u{a0}200", "€"]

test "any text is split into its words, and joins up again" (pieces: List<Text>) {
  message = pieces.join(each("", " ", "\n "))
  layout = split(message)
  expect layout.words == message.words().list()
  expect join(layout.words, layout.spacing) == message
}
