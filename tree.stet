// Drain's tree, which finds the clusters that a message might belong to. The first level is keyed
// on the number of words, and each further level on one leading word. The leaves hold cluster ids.

import ./matching { Word }

pub type Limit = Int where it >= 1

pub type NodeId { number: Int }

// Where a node hangs, so that it can be taken off again.
type Link = root(word_count: Int) | branch(parent: NodeId, word: Text) | wildcard(parent: NodeId)

// The wildcard branch is for any word that doesn't get a branch of its own.
type Node {
  link: Link,
  branches: Map<Text, NodeId> = Map(),
  wildcard: NodeId? = none,
  cluster_ids: List<Int> = [],
}

pub type Tree {
  pub readonly leading_words: Size,
  pub readonly max_branches: Limit,
  pub readonly max_leaf_clusters: Limit,
  roots: Map<Int, NodeId> = Map(),

  // This isn't an IdMap, because a development build checks the whole of one at each change.
  nodes: Map<NodeId, Node> = Map(),
  nodes_added: Int = 0,
}
  claim every _, node in @nodes { node.branches.size <= @max_branches }
  claim every _, node in @nodes { node.cluster_ids.size <= @max_leaf_clusters }

pub fn Tree.new(leading_words: Size, max_branches: Limit, max_leaf_clusters: Limit) -> Tree {
  Tree { leading_words, max_branches, max_leaf_clusters }
}

pub fn has_digit(word: Str) -> Bool { word.bytes.any(byte => byte.is_digit()) }

// Returns every leaf whose path fits the message. It follows a wildcard branch even where the word
// has its own, since that one may have been added after the word's cluster was filed.
pub fn Tree.leaves_matching(self, words: [Word]) -> List<NodeId> {
  root = @roots.get(words.size) else return []
  var level: List<NodeId> = [root]
  for word in words.first_items(@leading_words) {
    var below = List<NodeId>()
    for id in level {
      node = @node(id)
      if node.branches.get(word.text) is some(child) { below.push(child) }
      if node.wildcard is some(child) { below.push(child) }
    }

    level = below
  }

  level
}

// Returns the leaf for a new cluster, and adds any nodes that are missing on the way to it.
pub fn Tree.grow_leaf(edit self, words: [Word]) -> NodeId {
  var id = @grow_root(words.size)
  for word in words.first_items(@leading_words) { id = @grow_child(id, word) }
  id
}

pub fn Tree.cluster_ids(self, leaf: NodeId) -> [Int] { @node(leaf).cluster_ids }

pub fn Tree.file(edit self, leaf: NodeId, cluster_id: Int) {
  proved require @has_room(leaf)

  @node(leaf).cluster_ids.push(cluster_id)
}

// Takes a cluster out of its leaf. The leaf stays until it's pruned.
pub fn Tree.unfile(edit self, leaf: NodeId, cluster_id: Int) {
  claim every other: NodeId {
    if (old self).has_room(other) { @has_room(other) }
  }

  claim if (old @nodes).get(leaf) is some(node) and node.cluster_ids.has(cluster_id) {
    @has_room(leaf)
  }

  @node(leaf).cluster_ids.retain(id => id != cluster_id)
}

// Removes a leaf if it's empty, and then each node above it that leads to nothing else. Without
// this, the tree would keep growing while the clusters stayed within their limit.
pub fn Tree.prune(edit self, leaf: NodeId) {
  var id = leaf
  while @node(id).is_empty() {
    decreases @nodes.size

    removed = @nodes.swap_remove(id) else panic("the node was just looked at")
    match removed.link {
      :root(word_count) => {
        @roots.swap_remove(word_count)
        return
      }
      :branch(parent, word) => {
        @node(parent).branches.swap_remove(word)
        id = parent
      }
      :wildcard(parent) => {
        @node(parent).wildcard = none
        id = parent
      }
    }
  }
}

fn Node.is_empty(self) -> Bool {
  @cluster_ids.is_empty() and @branches.is_empty() and @wildcard is none
}

fn Tree.grow_root(edit self, word_count: Int) -> NodeId {
  if @roots.get(word_count) is some(root) { return root }
  root = @add_node(:root(word_count))
  @roots[word_count] = root
  root
}

fn Tree.grow_child(edit self, parent: NodeId, word: Word) -> NodeId {
  if @node(parent).branches.get(word.text) is some(child) { return child }

  // A word with a digit is likely to vary, and as a key it would keep its cluster from widening.
  may_vary = word.is_marked or has_digit(word.text)
  if not may_vary and @node(parent).branches.size < @max_branches {
    child = @add_node(:branch(parent, word.text))
    @node(parent).branches[word.text] = child
    return child
  }

  if @node(parent).wildcard is some(child) { return child }
  child = @add_node(:wildcard(parent))
  @node(parent).wildcard = child
  child
}

fn Tree.add_node(edit self, take link: Link) -> NodeId {
  id = NodeId { number: @nodes_added }
  @nodes_added += 1
  @nodes[id] = Node { link }
  id
}

fn Tree.node(self, id: NodeId) -> edit Node {
  @nodes.get(id) else panic("a node's id is only kept while the node is in the tree")
}

pub spec fn Tree.has_room(self, leaf: NodeId) -> Bool {
  if @nodes.get(leaf) is some(node) { node.cluster_ids.size < @max_leaf_clusters } else { true }
}
