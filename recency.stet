// The ids of the live clusters, in the order of their latest messages. A full miner takes its
// stalest from here without a search. This can't compare two ids, so a full leaf and a save go by
// `Entry.freshness` in drain.stet, which has the same order.

import lru { Lru }

// The miner makes room itself, so the cache never has to drop an id.
pub type Recency { order: Lru<Int, ()> }
  claim lru.is_well_formed(@order) and lru.is_within_limits(@order) and @order.max_weight == 0

pub fn Recency.new(capacity: Int) -> Recency {
  proved require capacity >= 1
  claim result.size() == 0 and result.capacity() == capacity
  claim every id: Int { not result.has(id) }

  Recency { order: Lru.new(max_entries: capacity, max_weight: 0) }
}

// Makes an order of the ids, with the last as the freshest.
pub fn Recency.of(ids: [Int], capacity: Int) -> Recency {
  proved require capacity >= 1 and ids.size <= capacity and ids.all_distinct(id => id)
  claim result.size() == ids.size and result.capacity() == capacity
  claim every id: Int { result.has(id) == ids.has(id) }

  var recency = Recency.new(capacity)
  for done, id in ids {
    invariant recency.size() == done and recency.capacity() == capacity
    invariant every other: Int { recency.has(other) == ids[..done].has(other) }

    recency.add(id)
  }

  recency
}

pub fn Recency.is_full(self) -> Bool { @order.size() >= @order.max_entries }

// Adds an id as the freshest.
pub fn Recency.add(edit self, id: Int) {
  proved require not @has(id) and @size() < @capacity()
  claim @size() == (old self).size() + 1 and @capacity() == (old self).capacity()
  claim every other: Int { @has(other) == (other == id or (old self).has(other)) }

  _ = @order.put(id, (), weight: 0)
}

// Makes an id the freshest.
pub fn Recency.touch(edit self, id: Int) {
  proved require @has(id)
  claim @size() == (old self).size() and @capacity() == (old self).capacity()
  claim every other: Int { @has(other) == (old self).has(other) }

  @remove(id)
  @add(id)
}

pub fn Recency.remove(edit self, id: Int) {
  proved require @has(id)
  claim @size() == (old self).size() - 1 and @capacity() == (old self).capacity()
  claim every other: Int { @has(other) == (other != id and (old self).has(other)) }

  @order.remove(id)
}

// Removes the id that has waited longest, and returns it.
pub fn Recency.pop_stalest(edit self) -> Int {
  proved require @size() > 0
  claim (old self).has(result)
  claim @size() == (old self).size() - 1 and @capacity() == (old self).capacity()
  claim every other: Int { @has(other) == (other != result and (old self).has(other)) }

  (id, _) = @order.pop_oldest() else never
  id
}

pub spec fn Recency.has(self, id: Int) -> Bool { lru.value_of(@order, id) is not none }

pub spec fn Recency.size(self) -> Int { @order.entries.size }

pub spec fn Recency.capacity(self) -> Int { @order.max_entries }
