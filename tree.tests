import ./matching { words }

fn Tree.put(edit self, message: Str, cluster_id: Int) -> ignorable NodeId {
  leaf = @grow_leaf(words(message))
  @file(leaf, cluster_id)
  leaf
}

fn Tree.find(self, message: Str) -> List<Int> {
  @leaves_matching(words(message)).flat_map(leaf => copy @cluster_ids(leaf)).sorted()
}

test "a cluster is found by its length and its leading words" {
  var tree = Tree.new(leading_words: 2, max_branches: 9, max_leaf_clusters: 9)
  for id, message in ["a b c", "a b d", "a x c", "a b c d", "a", ""] { tree.put(message, id) }
  expect tree.find("a b z") == [0, 1] and tree.find("a x z") == [2] and tree.find("a b y z") == [3]
  expect tree.find("a") == [4] and tree.find("") == [5]
  expect tree.find("z b c").is_empty() and tree.find("a b").is_empty()
}

test "a leading word that's marked or has a digit stands for any word" {
  var tree = Tree.new(leading_words: 2, max_branches: 9, max_leaf_clusters: 9)
  tree.put(each("#x up", "eth0 up"), 1)
  tree.put("lo up", 2)
  expect tree.find("wifi up") == [1] and tree.find("lo up") == [1, 2]
  expect tree.find("lo down").is_empty()
}

test "words beyond the limit on branches share the wildcard" {
  var tree = Tree.new(leading_words: 1, max_branches: 2, max_leaf_clusters: 9)
  for id, message in ["a x", "b x", "c x", "d x", "a y"] { tree.put(message, id) }
  expect tree.find("e x") == [2, 3] and tree.find("a x") == [0, 2, 3, 4]
  expect tree.nodes.size == 4
}

test "pruning removes just the nodes that lead to no cluster" {
  var tree = Tree.new(leading_words: 2, max_branches: 9, max_leaf_clusters: 9)
  first = tree.put("a b c", 1)
  second = tree.put("a 7 c", 2)
  tree.put("a 8 c", 3)

  tree.unfile(second, 2)
  tree.prune(second)
  expect tree.find("a b c") == [1, 3] and tree.nodes.size == 4

  tree.unfile(second, 3)
  tree.prune(second)
  expect tree.find("a b c") == [1] and tree.nodes.size == 3

  tree.unfile(first, 1)
  tree.prune(first)
  expect tree.nodes.size == 0 and tree.roots.is_empty()
}

test "a leaf's keys are the words on the way to it, with none for a wildcard" {
  var tree = Tree.new(leading_words: 3, max_branches: 9, max_leaf_clusters: 9)
  leaves = ["a 7 c d", "a b", ""].map(message => tree.put(message, 1))
  expect tree.keys_to(leaves[0]) == ["a", none, "c"] and tree.keys_to(leaves[1]) == ["a", "b"]
  expect tree.keys_to(leaves[2]).is_empty()
}
