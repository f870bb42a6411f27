// Drain's tree, which finds the clusters that a message might belong to. The first level is keyed
// on the number of words, and each further level on one leading word. The leaves hold cluster ids.

part proofs/tree

import ./counter { increment }
import ./layout
import ./limit { Limit }
import ./matching { Word }

pub type NodeId { number: Int }

// Where a node hangs, so that it can be taken off again.
type Link = root(word_count: Int) | branch(parent: NodeId, word: Text) | wildcard(parent: NodeId)

// The wildcard branch is for any word that doesn't get a branch of its own.
type Node {
  link: Link,
  branches: Map<Text, NodeId> = Map(),
  wildcard: NodeId? = none,
  cluster_ids: List<Int> = [],
  path: ProofOnly<NodePath>,
}

// The way from the top of the tree to a node. A key is a branch's word, or none for a wildcard.
pub spec data NodePath { word_count: Int, keys: List<Text?> }

pub type Tree {
  pub readonly leading_words: Size,
  pub readonly max_branches: Limit,
  pub readonly max_leaf_clusters: Limit,
  roots: Map<Int, NodeId> = Map(),

  // This isn't an IdMap, because a development build checks the whole of one at each change.
  nodes: Map<NodeId, Node> = Map(),
  nodes_added: Int = 0,
}
  claim every _, node in @nodes { node.branches.size <= @max_branches }
  claim every _, node in @nodes { node.cluster_ids.size <= @max_leaf_clusters }
  claim every id, _ in @nodes { id.number < @nodes_added }

  // Each node hangs where its link says, and nothing else hangs anywhere.
  claim every id, node in @nodes { @child_at(node.link) == id }
  claim every link: Link {
    if @child_at(link) is some(id) { @nodes.get(id) is some(node) and node.link == link }
  }

  claim every _, node in @nodes { @path_through(node.link) == node.path }
  claim every _, node in @nodes { node.path.keys.size <= @leading_words }

  // A node is one level below its parent, so the levels can be added up from either end of a link.
  claim @nodes.values().sum(node => node.path.keys.size)
    == @nodes.values().sum(node => node.child_count() * (node.path.keys.size + 1))

pub fn Tree.new(leading_words: Size, max_branches: Limit, max_leaf_clusters: Limit) -> Tree {
  Tree { leading_words, max_branches, max_leaf_clusters }
}

// A word with a digit is likely to vary, and as a key it would keep its cluster from widening.
fn may_vary(word: Word) -> Bool { word.is_marked or layout.has_digit(word.text) }

// Returns every leaf whose path fits the message. It follows a wildcard branch even where the word
// has its own, since that one may have been added after the word's cluster was filed.
pub fn Tree.leaves_matching(self, words: [Word]) -> List<NodeId> {
  claim every id: NodeId { result.has(id) == @is_leaf_for(id, words) }

  root = @roots.get(words.size) else {
    prove every id: NodeId { not @is_leaf_for(id, words) } by { has_root(self, id) }
    return []
  }

  prove @child_at(:root(words.size)) == root
  var level: List<NodeId> = [root]
  for depth, word in words.first_items(@leading_words) {
    invariant every id: NodeId { level.has(id) == @leads_to(id, words, depth) }

    level = @children_matching(level, word)
    prove every id: NodeId { level.has(id) == @leads_to(id, words, depth + 1) } by {
      one_level_down(self, id, words, depth)
    }
  }

  level
}

fn Tree.children_matching(self, parents: [NodeId], word: Word) -> List<NodeId> {
  proved require every id in parents { @has_node(id) }
  claim every id: NodeId {
    result.has(id) == (@parent_by(id, word) is some(parent) and parents.has(parent))
  }

  var children = List<NodeId>()
  for done, id in parents {
    invariant every child: NodeId {
      children.has(child)
        == (@parent_by(child, word) is some(parent) and parents[..done].has(parent))
    }

    node = @nodes[id]
    prove @child_at(:branch(id, word.text)) == node.branches.get(word.text)
    prove @child_at(:wildcard(id)) == node.wildcard
    if node.branches.get(word.text) is some(child) { children.push(child) }
    if node.wildcard is some(child) { children.push(child) }
  }

  children
}

// Returns the leaf for a new cluster, and adds any nodes that are missing on the way to it. A word
// goes under the wildcard if it may vary, or finds no room for its branch.
pub fn Tree.grow_leaf(edit self, words: [Word]) -> NodeId {
  claim @is_leaf_for(result, words) and @has_steady_keys(result, words)
  claim @has_grown_from(old self) and @has_no_new_dead_end_but(result, old self)

  var id = @grow_root(words.size)
  for depth, word in words.first_items(@leading_words) {
    invariant @leads_to(id, words, depth) and @has_steady_keys(id, words)

    branch = if may_vary(word) { none } else { @grow_branch(id, word.text) }
    id = branch else @grow_wildcard(id)
  }

  id
}

// The same for a saved cluster, whose keys are already chosen. It can't be moved under a wildcard,
// so this returns none if a word finds no room for its branch.
pub fn Tree.regrow(edit self, word_count: Int, keys: [Text?]) -> NodeId? {
  proved require keys.size <= @leading_words
  claim @has_grown_from(old self)
  claim if result is some(id) {
    @path_of(id) == NodePath { word_count, keys } and @has_no_new_dead_end_but(id, old self)
  }

  var id = @grow_root(word_count)
  for depth, key in keys {
    invariant @path_of(id) == NodePath { word_count, keys: keys[..depth] }
    invariant @has_grown_from(old self) and @has_no_new_dead_end_but(id, old self)

    id = if key is some(word) { try @grow_branch(id, word) } else { @grow_wildcard(id) }
  }

  id
}

// Returns the keys on the way down to a node, with none for a wildcard.
pub fn Tree.keys_to(self, node: NodeId) -> List<Text?> {
  proved require @has_node(node)
  claim @path_of(node) is some(path) and result == path.keys

  var keys = List<Text?>(), id = node
  for climbed in 0..@leading_words {
    invariant @has_node(id) and keys.size == climbed
    invariant @nodes[node].path.keys == @nodes[id].path.keys + keys.reversed()

    match @nodes[id].link {
      :root(_) => break
      :branch(parent, word) => {
        keys.push(word)
        id = parent
      }
      :wildcard(parent) => {
        keys.push(none)
        id = parent
      }
    }
  }

  keys.reversed()
}

pub fn Tree.cluster_ids(self, leaf: NodeId) -> [Int] {
  proved require @has_node(leaf)
  claim result == @ids_in(leaf)

  @nodes[leaf].cluster_ids
}

pub fn Tree.file(edit self, leaf: NodeId, cluster_id: Int) {
  proved require @has_node(leaf) and @has_room(leaf)
  claim @ids_in(leaf) == (old self).ids_in(leaf) + [cluster_id]
  claim @listed_count() == (old self).listed_count() + 1
  claim @differs_only_in_ids(old self, leaf)

  @nodes[leaf].cluster_ids.push(cluster_id)
}

// Takes a cluster out of its leaf. The leaf stays until it's pruned.
pub fn Tree.unfile(edit self, leaf: NodeId, cluster_id: Int) {
  proved require @ids_in(leaf).has(cluster_id)
  claim @ids_in(leaf) == (old self).ids_in(leaf).filter(id => id != cluster_id)
  claim @ids_in(leaf).size < (old self).ids_in(leaf).size
  claim @listed_count() < (old self).listed_count()
  claim @differs_only_in_ids(old self, leaf)

  @nodes[leaf].cluster_ids.retain(id => id != cluster_id)
}

// Removes a leaf if it's empty, and then each node above it that leads to nothing else. Without
// this, the tree would keep growing while the clusters stayed within their limit.
pub fn Tree.prune(edit self, leaf: NodeId) {
  proved require @has_node(leaf)
  claim (old self).has_grown_from(self)
  claim every other: NodeId {
    if @is_dead_end(other) { other != leaf and (old self).is_dead_end(other) }
  }

  // A `while` would need a proof that it ends, which a user's `must terminate` doesn't pick up.
  var id = leaf
  for removed in 0..@nodes.size {
    invariant @has_node(id) and (old self).has_grown_from(self)
    invariant @has_no_new_dead_end_but(id, old self) and (id == leaf or not @has_node(leaf))
    invariant @nodes.size == old @nodes.size - removed

    if not @nodes[id].is_empty() { return }
    id = @remove_node(id) else return
  }
}

// Prunes each of the leaves, which may repeat.
pub fn Tree.prune_all(edit self, leaves: [NodeId]) {
  proved require every id: NodeId {
    if @is_dead_end(id) { leaves.has(id) }
  }

  claim (old self).has_grown_from(self)
  claim every id: NodeId { not @is_dead_end(id) }

  for done, leaf in leaves {
    invariant every id: NodeId {
      if @is_dead_end(id) { leaves[done..].has(id) }
    }

    if @nodes.has(leaf) { @prune(leaf) }
  }
}

fn Node.is_empty(self) -> Bool {
  @cluster_ids.is_empty() and @branches.is_empty() and @wildcard is none
}

fn Tree.grow_root(edit self, word_count: Int) -> NodeId {
  claim @path_of(result) == NodePath { word_count, keys: [] }
  claim @has_grown_from(old self) and @has_no_new_dead_end_but(result, old self)

  @roots.get(word_count) else @add_node(:root(word_count))
}

// Returns a word's branch, and adds it if it's missing. It returns none if there's no room for it.
fn Tree.grow_branch(edit self, parent: NodeId, word: Str) -> NodeId? {
  proved require @path_of(parent) is some(path) and path.keys.size < @leading_words
  claim @has_grown_from(old self) and @has_no_new_dead_end_but(result, old self)
  claim if result is some(child) {
    @path_of(child) == (old self).path_through(:branch(parent, word)) and not @is_dead_end(parent)
  }

  prove @child_at(:branch(parent, word)) == @nodes[parent].branches.get(word)
  if @nodes[parent].branches.get(word) is some(child) { return child }
  if @nodes[parent].branches.size >= @max_branches { return none }
  @add_node(:branch(parent, word))
}

fn Tree.grow_wildcard(edit self, parent: NodeId) -> NodeId {
  proved require @path_of(parent) is some(path) and path.keys.size < @leading_words
  claim @path_of(result) == (old self).path_through(:wildcard(parent))
  claim @has_grown_from(old self) and @has_no_new_dead_end_but(result, old self)
  claim not @is_dead_end(parent)

  prove @child_at(:wildcard(parent)) == @nodes[parent].wildcard
  @nodes[parent].wildcard else @add_node(:wildcard(parent))
}

// Hangs a new node in a place that's free.
fn Tree.add_node(edit self, take link: Link) -> NodeId {
  proved require @child_at(link) is none
  proved require @path_through(link) is some(path) and path.keys.size <= @leading_words
  proved require if link is :branch(parent, _) { @nodes[parent].branches.size < @max_branches }
  claim @path_of(result) == (old self).path_through(link) and @child_at(link) == result
  claim @has_grown_from(old self) and @has_no_new_dead_end_but(result, old self)

  id = NodeId { number: @nodes_added }
  spec path = @path_through(link) else never
  increment(edit @nodes_added)
  match link {
    :root(word_count) => @roots[word_count] = id
    :branch(parent, word) => @nodes[parent].branches[word] = id
    :wildcard(parent) => @nodes[parent].wildcard = id
  }

  @nodes[id] = Node { link, path: proof_only(path) }
  id
}

// Takes an empty node off the tree, and returns its parent.
fn Tree.remove_node(edit self, id: NodeId) -> NodeId? {
  proved require @nodes.get(id) is some(node) and node.is_empty()
  claim @nodes.size == old @nodes.size - 1 and not @has_node(id)
  claim @has_no_new_dead_end_but(result, old self)
  claim if result is some(parent) { @has_node(parent) }
  claim (old self).has_grown_from(self)

  removed = @nodes.swap_remove(id) else never
  match removed.link {
    :root(word_count) => {
      @roots.swap_remove(word_count)
      none
    }
    :branch(parent, word) => {
      @nodes[parent].branches.swap_remove(word)
      parent
    }
    :wildcard(parent) => {
      @nodes[parent].wildcard = none
      parent
    }
  }
}

pub spec fn Tree.has_node(self, id: NodeId) -> Bool { @nodes.has(id) }

pub spec fn Tree.path_of(self, id: NodeId) -> NodePath? { (try @nodes.get(id)).path }

pub spec fn Tree.ids_in(self, id: NodeId) -> [Int] {
  if @nodes.get(id) is some(node) { node.cluster_ids } else { [] }
}

pub spec fn Tree.has_room(self, leaf: NodeId) -> Bool { @ids_in(leaf).size < @max_leaf_clusters }

// Whether the tree has all the nodes that it had, and lists the same clusters in them.
pub spec fn Tree.has_grown_from(self, before: Tree) -> Bool {
  @listed_count() == before.listed_count() and every id: NodeId {
    @ids_in(id) == before.ids_in(id)
      and if before.has_node(id) { @path_of(id) == before.path_of(id) }
  }
}

pub spec fn Tree.differs_only_in_ids(self, before: Tree, leaf: NodeId) -> Bool {
  @has_no_new_dead_end_but(leaf, before) and every id: NodeId {
    @path_of(id) == before.path_of(id) and (id == leaf or @ids_in(id) == before.ids_in(id))
  }
}

// Whether this is a leaf for the message's length, and each key on the way to it is the message's
// word or a wildcard.
pub spec fn Tree.is_leaf_for(self, id: NodeId, words: [Word]) -> Bool {
  @leads_to(id, words, min(@leading_words, words.size))
}

// The same for a node at any depth.
spec fn Tree.leads_to(self, id: NodeId, words: [Word], depth: Int) -> Bool {
  @path_of(id) is some(path)
    and path.word_count == words.size
    and path.keys.size == depth
    and depth <= words.size
    and every i, key in path.keys {
      if key is some(text) { text == words[i].text }
    }
}

// Whether each of the message's words that may vary is under a wildcard, on the way to this node.
pub spec fn Tree.has_steady_keys(self, id: NodeId, words: [Word]) -> Bool {
  @path_of(id) is some(path) and every i, key in path.keys {
    key is none or words.get(i) is some(word) and not may_vary(word)
  }
}

// The node's parent, if this word can get from there to the node.
spec fn Tree.parent_by(self, id: NodeId, word: Word) -> NodeId? {
  match (try @nodes.get(id)).link {
    :root(_) => none
    :branch(parent, text) => if text == word.text { parent } else { none }
    :wildcard(parent) => parent
  }
}

pub spec fn Tree.node_count(self) -> Int { @nodes.size }

// How many cluster ids the leaves list in all.
pub spec fn Tree.listed_count(self) -> Int { @nodes.values().sum(node => node.cluster_ids.size) }

// Whether this is a node that has no clusters and no children.
pub spec fn Tree.is_dead_end(self, id: NodeId) -> Bool {
  @nodes.get(id) is some(node) and node.cluster_ids.size == 0 and node.child_count() == 0
}

pub spec fn Tree.has_no_new_dead_end_but(self, exception: NodeId?, before: Tree) -> Bool {
  every id: NodeId {
    if @is_dead_end(id) { id == exception or before.is_dead_end(id) }
  }
}

spec fn Node.child_count(self) -> Int { @branches.size + Int(@wildcard is not none) }

// The node that hangs in this place.
spec fn Tree.child_at(self, link: Link) -> NodeId? {
  match link {
    :root(word_count) => @roots.get(word_count)
    :branch(parent, word) => (try @nodes.get(parent)).branches.get(word)
    :wildcard(parent) => (try @nodes.get(parent)).wildcard
  }
}

// The path of a node that hangs in this place, or none if its parent isn't in the tree.
spec fn Tree.path_through(self, link: Link) -> NodePath? {
  match link {
    :root(word_count) => NodePath { word_count, keys: [] }
    :branch(parent, word) => (try @path_of(parent)).then(word)
    :wildcard(parent) => (try @path_of(parent)).then(none)
  }
}

spec fn NodePath.then(self, key: Text?) -> NodePath {
  NodePath { word_count: @word_count, keys: @keys + [key] }
}
