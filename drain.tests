import ./tests/helpers { digits, summary }

// Adds the messages, and returns the id of each one's cluster.
fn Miner.ids(edit self, messages: [Str]) -> List<Int> {
  messages.map(message => @add(message).template.cluster_id)
}

test "the defaults are those in README.md" {
  settings = each(Settings {}, Miner.new().settings)
  expect settings.threshold == 0.4 and settings.leading_words == 1
  expect settings.max_clusters == 10_000 and settings.max_leaf_clusters == 1_000
  expect settings.max_branches == 100 and settings.kept_words.is_empty()
  expect not settings.is_variable(each("word", "12.40", "<*>"))
}

test "by default, two words in five are enough to join a cluster, and one in three isn't" {
  var miner = Miner.new()
  expect miner.ids(["a b c d e", "a b x y z", "a b c", "a y z"]) == [1, 1, 2, 3]
}

test "each of the ten digits counts, wherever it stands" {
  digit = each(0..10)
  word = each("{digit}", "{digit}x", "x{digit}", "é{digit}x")
  expect has_digit(word)

  var miner = Miner.new()
  expect miner.ids(["{word} has started", "web has started"]) == [1, 1]
}

// The slash and the colon are on either side of the digits in ASCII.
expect not has_digit(each("", "word", "/", ":", "٣", "²"))

test "words that differ become slots" {
  var miner = Miner.new()
  first = miner.add("user ann logged in")
  expect first.change == :created and first.template.version == 1
  expect "{first.template}" == "user ann logged in" and first.parameters.values.is_empty()

  second = miner.add("user bo logged in")
  expect second.change == :widened and second.template.version == 2
  expect "{second.template}" == "user <*> logged in" and second.parameters.values == ["bo"]

  third = miner.add("user cy logged in")
  expect third.change == :unchanged and third.template == second.template
  expect miner.cluster(1) == Cluster { template: third.template, count: 3 }
  expect miner.cluster(2) is none and miner.messages_seen == 3
}

test "a message comes back exactly after its cluster has widened" {
  var miner = Miner.new()
  messages = ["pay  ann\t5 €\n", " pay ann 7 €", "pay <*> <*> €", "pay bo 5 €\r\n"]
  results = messages.map(message => miner.add(message))
  expect summary(miner.clusters()) == ["1 x4: pay <*> <*> €"]
  for index, mined in results {
    expect mined.template.fill(mined.parameters) == messages[index]
  }
}

test "whitespace changes neither the cluster nor its template" {
  var miner = Miner.new()
  expect miner.add("disk full").template == miner.add("\tdisk   full ").template
  expect miner.ids(["", " \n"]) == [2, 2]
}

test "messages of different lengths never share a cluster" {
  var miner = Miner.new(Settings { threshold: 0.0 })
  expect miner.ids(["a b", "a b c", "a x"]) == [1, 2, 1]
}

test "a similarity that equals the threshold is enough" {
  var miner = Miner.new(Settings { threshold: 0.4 })
  expect miner.ids(["a b c d e", "a b x y z", "a q r s t"]) == [1, 1, 2]
}

test "a threshold of 1 groups only messages with the same words" {
  var miner = Miner.new(Settings { threshold: 1.0 })
  expect miner.ids(["a b c", "a b d", "a b c"]) == [1, 2, 1]
}

expect Similarity.of(each(-0.1, 1.1, 0.0 / 0.0)) is none

test "the closest adequate cluster wins, whichever came first" {
  var miner = Miner.new(Settings { threshold: 0.5 })
  expect miner.ids(["a b c d e f", "a b w x y z", "a b c x y z"]) == [1, 2, 2]
}

test "a tie goes to the cluster that needs least widening, and then to the oldest" {
  var miner = Miner.new(Settings { threshold: 0.5 })
  expect miner.ids(["a b c d", "a x y z", "a x y w", "a b y q"]) == [1, 2, 2, 2]

  miner = Miner.new(Settings { threshold: 0.5 })
  expect miner.ids(["a b c d", "a x y z", "a b y q"]) == [1, 2, 1]
}

test "a marked word is a slot from the first message on" {
  var miner = Miner.new(Settings { threshold: 1.0, is_variable: has_digit })
  expect miner.add("took 12 ms").parameters.values == ["12"]
  expect miner.add("took 7 ms").change == :unchanged
  expect summary(miner.clusters()) == ["1 x2: took <*> ms"]
}

test "marked words don't make different messages alike" {
  var miner = Miner.new(digits())
  expect miner.ids(["06:00 41 7 disk full", "06:00 41 7 link down", "1 2 3 4 5"]) == [1, 2, 3]
}

fn is_listed(word: Str, names: List<Text>) -> Bool { names.any(name => name == word) }

test "the marking function can carry data" {
  var miner = Miner.new(Settings { is_variable: is_listed(_, ["ann", "bo"]) })
  expect "{miner.add("ann paid cy").template}" == "<*> paid cy"
}

test "messages with different leading words are kept apart" {
  messages = ["open door now", "shut door now", "open gate now"]
  var by_length = Miner.new(Settings { leading_words: 0, threshold: 0.3 })
  var by_one = Miner.new(), by_two = Miner.new(Settings { leading_words: 2 })
  expect by_length.ids(messages) == [1, 1, 1]
  expect by_one.ids(messages) == [1, 2, 1]
  expect by_two.ids(messages) == [1, 2, 3]
}

test "a leading word with a digit can become a slot" {
  var miner = Miner.new()
  expect miner.ids(["web01 has started", "web02 has started"]) == [1, 1]
  expect summary(miner.clusters()) == ["1 x2: <*> has started"]
}

test "leading words beyond the limit on branches can become a slot" {
  var miner = Miner.new(Settings { max_branches: 1 })
  expect miner.ids(["ann logged in", "bo logged in", "cy logged in"]) == [1, 2, 2]
  expect summary(miner.clusters()) == ["1 x1: ann logged in", "2 x2: <*> logged in"]
}

test "the cluster that has waited longest for a message is evicted" {
  var miner = Miner.new(Settings { max_clusters: 2 })
  expect miner.ids(["a x", "b x", "b y", "a x"]) == [1, 2, 2, 1]

  evicted = miner.add("c x").evicted else panic("the miner was full")
  expect "{evicted.template}" == "b <*>" and evicted.count == 2
  expect summary(miner.clusters()) == ["1 x2: a x", "3 x1: c x"] and miner.cluster(2) is none
  expect miner.evicted_clusters == 1 and miner.evicted_messages == 2 and miner.messages_seen == 5
}

test "a message comes back exactly after its cluster is evicted, and the id isn't reused" {
  var miner = Miner.new(Settings { max_clusters: 1, is_variable: has_digit })
  mined = miner.add("took  12 ms\n")
  expect miner.ids(["disk full", "took 12 ms"]) == [2, 3]
  expect mined.template.fill(mined.parameters) == "took  12 ms\n"
}

test "a new cluster can evict the only other one in its leaf" {
  var miner = Miner.new(Settings { max_clusters: 1, threshold: 1.0 })
  expect miner.ids(["a x", "a y", "a y"]) == [1, 2, 2]
}

test "a cluster under the wildcard is still found once its word has a branch" {
  var miner = Miner.new(Settings { max_clusters: 3, max_branches: 1, threshold: 1.0 })
  expect miner.ids(["a x", "b x", "c", "d", "b x"]) == [1, 2, 3, 4, 2]

  // "a x" has been evicted, so "b y" gets the branch that it had.
  expect miner.ids(["b y", "b x"]) == [5, 2]
}

test "a new cluster doesn't get the branch that its own eviction frees" {
  var miner = Miner.new(Settings { max_clusters: 1, max_branches: 1 })
  _ = miner.add("ann logged in")
  bo = miner.add("bo logged in")
  expect bo.change == :created and bo.template.cluster_id == 2
  expect bo.evicted?.template.cluster_id == 1

  cy = miner.add("cy logged in")
  expect cy.change == :widened and cy.template.version == 2 and cy.evicted is none
  expect summary(miner.clusters()) == ["2 x2: <*> logged in"]
}

test "a full leaf evicts its own stalest cluster, and no other" {
  max_clusters = each(3, 100)
  var miner = Miner.new(Settings { max_clusters, max_leaf_clusters: 2, threshold: 1.0 })
  expect miner.ids(["b x", "a x", "a y", "a x", "a z"]) == [1, 2, 3, 2, 4]
  expect summary(miner.clusters()) == ["1 x1: b x", "2 x2: a x", "4 x1: a z"]
  expect miner.evicted_clusters == 1
}

test "the largest settings cost nothing until they're used" {
  most = Int.max_value()
  var miner = Miner.new(Settings {
    max_clusters: most,
    max_leaf_clusters: most,
    max_branches: most,
    leading_words: 1 << 56,
  })

  expect miner.ids(["a b", "a c", "a b"]) == [1, 2, 1]
}

test "messages of one length that have only marked words share a cluster" {
  var miner = Miner.new(digits())
  expect miner.ids(["eth0:down err=5", "12.40 2027-01-06"]) == [1, 1]
}

test "a wildcard takes in a leading word that looks fixed, if it was there first" {
  shop = "7ELEVEN CARD PAYMENT 3.00"
  refund = "REFUND CARD PAYMENT 3.00"
  var miner = Miner.new(digits())
  expect miner.ids([shop, refund]) == [1, 1]

  miner = Miner.new(digits())
  expect miner.ids([refund, shop]) == [1, 2]
}

test "clusters that print the same aren't merged" {
  var miner = Miner.new(digits())
  expect miner.ids(["paid 1 ann", "paid bo 2", "paid 3 cy", "paid di 4"]) == [1, 2, 1, 2]
  expect summary(miner.clusters()) == ["1 x2: paid <*> <*>", "2 x2: paid <*> <*>"]
}

test "a lookup has parameters only if the template would be unchanged" {
  var miner = Miner.new(digits())
  template = miner.add("took 12 ms").template
  cluster = Cluster { template, count: 1 }

  found = miner.look_up("took  7 ms\n") else panic("it fits the template")
  expect found.cluster == cluster
  expect found.parameters is some(parameters) and template.fill(parameters) == "took  7 ms\n"

  // An unmarked word in a marked slot makes a new version, though it prints the same.
  expect miner.look_up(each("took 7 s", "took many ms")) == Found { cluster, parameters: none }
  expect miner.look_up(each("disk is full", "took 7", "")) is none
}

test "a lookup doesn't keep a cluster from being evicted" {
  var miner = Miner.new(Settings { max_clusters: 2 })
  expect miner.ids(["a x", "b x"]) == [1, 2]
  expect miner.look_up("a x")?.cluster == miner.cluster(1)
  expect miner.add("c x").evicted?.template.cluster_id == 1 and miner.messages_seen == 3
}

test "a lookup splits a message as adding does" {
  var miner = Miner.new()
  expect miner.look_up("\t") is none

  _ = miner.add("")
  blank = miner.look_up("\t") else panic("it has no words, like the empty message")
  expect blank.cluster.template.cluster_id == 1
  expect blank.parameters is some(parameters)
    and parameters.values.is_empty()
    and blank.cluster.template.fill(parameters) == "\t"

  // A form feed is whitespace, and a vertical tab isn't.
  _ = miner.add("disk full")
  found = miner.look_up("disk\u{c}full") else panic("it has the same words")
  expect found.cluster.template.cluster_id == 2
  expect found.parameters is some(parameters)
    and found.cluster.template.fill(parameters) == "disk\u{c}full"
  expect miner.look_up("disk\u{b}full") is none
}
