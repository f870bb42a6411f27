fn login() -> Template {
  tokens: List<Token> = [:word("user"), :slot(:learned), :word("from"), :slot(:marked)]
  Template { cluster_id: 1, version: 1, tokens: Frozen.of(tokens) }
}

expect "{login()}" == "user <*> from <*>"
expect login().fill(Parameters { values: ["ann", "::1"] }) == "user ann from ::1"

test "the parameters are the slots' words and the unusual whitespace" {
  message = "user  <*> from\t::1\n"
  parameters = parameters_of(layout.split(message), login().tokens.value)
  expect parameters.values == ["<*>", "::1"]
  expect parameters.spacing == Map.of_pairs([(1, "  "), (3, "\t"), (4, "\n")])
  expect login().fill(parameters) == message
}

test "too few or too many values are refused" {
  expect login().fill(Parameters { values: ["a"] }) fails :wrong_value_count(2, 1)
  expect login().fill(Parameters { values: ["a", "b", "c"] }) fails :wrong_value_count(2, 3)
}

test "whitespace that has no place in the template is refused" {
  position = each(-1, 5)
  parameters = Parameters { values: ["a", "b"], spacing: Map.of_pairs([(position, "\t")]) }
  expect login().fill(parameters) fails FillError.misplaced_spacing(position)
}

expect "{FillError.wrong_value_count(2, 1)}" == "the template has 2 slots, and got 1 value"
expect "{FillError.misplaced_spacing(5)}" == "the template has no position 5 for whitespace"

test "what a value or some spacing holds isn't checked" {
  parameters = Parameters { values: ["", "b"], spacing: Map.of_pairs([(3, " far ")]) }
  expect login().fill(parameters) == "user  from far b"
}
