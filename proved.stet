// Laws about several calls. This file is only here for its proofs, and users can't import it.

import bytes
import json
import ./drain { Found, Loaded, Mined, Miner, Parameters, Settings, Template }

// A message comes back exactly, whatever the miner had seen before and whatever it sees later.
pub fn add_then_carry_on(edit miner: Miner, message: Str, later_messages: [Text]) -> Mined {
  claim result.template.fill(result.parameters) == message

  mined = miner.add(message)
  for later in later_messages { _ = miner.add(later) }
  mined
}

// A message comes back from its template and its parameters, when each was saved by itself.
pub fn through_json(edit miner: Miner, message: Str) -> Text? {
  claim succeeds and result is some(restored) and restored == message

  proof maps_go_by_entries()
  mined = miner.add(message)
  template = try json.try_decode<Template>(json.encode(mined.template))
  parameters = try json.try_decode<Parameters>(json.encode(mined.parameters))
  prove identical(template, mined.template)
  prove identical(parameters, mined.parameters)
  template.fill(parameters)
}

pub fn through_bytes(edit miner: Miner, message: Str) -> Text? {
  claim succeeds and result is some(restored) and restored == message

  proof maps_go_by_entries()
  mined = miner.add(message)
  template = try bytes.try_decode<Template>(bytes.encode(mined.template))
  parameters = try bytes.try_decode<Parameters>(bytes.encode(mined.parameters))
  template.fill(parameters)
}

// An id and a version name one template, however many messages come between two of its uses.
pub fn two_templates(
  edit miner: Miner,
  first: Str,
  between: [Text],
  second: Str,
) -> (Template, Mined) {
  claim if name_of(result.0) == name_of(result.1.template) {
    identical(result.0, result.1.template) and result.1.change is :unchanged
  }

  earlier = miner.add(first).template
  for message in between {
    invariant is_settled(earlier, miner)

    _ = miner.add(message)
  }

  (earlier, miner.add(second))
}

// A caller who stores a template only when `change` says that it's new, and keeps just its name and
// the parameters for a message, gets that message back at the end of any stream.
pub fn condense_and_restore(
  settings: Settings,
  earlier_messages: [Text],
  message: Str,
  later_messages: [Text],
) -> Text? {
  claim succeeds and result is some(restored) and restored == message

  var miner = Miner.new(settings), store = Store()
  for earlier in earlier_messages {
    invariant has_live_templates(store, miner)

    _ = add_and_store(edit miner, edit store, earlier)
  }

  mined = add_and_store(edit miner, edit store, message)
  name = name_of(mined.template)
  for later in later_messages {
    invariant has_live_templates(store, miner) and is_settled(mined.template, miner)
    invariant store.get(name) is some(stored) and identical(stored, mined.template)

    _ = add_and_store(edit miner, edit store, later)
  }

  (try store.get(name)).fill(mined.parameters)
}

// A lookup agrees with adding the message.
pub fn look_up_then_add(edit miner: Miner, message: Str) -> (Found?, Mined) {
  spec mined = result.1
  claim (result.0 is none) == (mined.change is :created)
  claim if result.0 is some(found) {
    identical(found.cluster, (old miner).cluster(mined.template.cluster_id))
      and (found.parameters is not none) == (mined.change is :unchanged)
  }

  claim if result.0 is some(found) and found.parameters is some(parameters) {
    identical(found.cluster.template, mined.template)
      and found.cluster.template.fill(parameters) == message
  }

  found = miner.look_up(message)
  (found, miner.add(message))
}

// With any settings, a load keeps each cluster as it was or returns it, and keeps the totals.
pub fn restart(miner: Miner, is_json: Bool, settings: Settings) -> Loaded {
  claim if succeeds { result.carries_on(miner) }

  // A miner's own settings suit its save, which is sound. That its branches fit is only tested.
  claim if identical(settings, miner.settings)
      and miner.messages_seen <= 1_000_000_000_000_000_000 {
    succeeds or fails :too_many_branches
  }

  loaded = if is_json {
    Miner.load_json(miner.save_json(), settings)
  } else {
    Miner.load_bytes(miner.save_bytes(), settings)
  }

  proof drain.nothing_is_lost_between(miner, miner.to_save(), loaded)
  loaded
}

// An id and a version still name one template after a restart, with any settings.
pub fn across_a_restart(
  edit miner: Miner,
  first: Str,
  before: [Text],
  is_json: Bool,
  settings: Settings,
  after: [Text],
  second: Str,
) -> (Template, Mined) {
  claim if succeeds and name_of(result.0) == name_of(result.1.template) {
    identical(result.0, result.1.template) and result.1.change is :unchanged
  }

  earlier = miner.add(first).template
  for message in before {
    // This holds up to the save, and the load keeps it.
    invariant is_settled(earlier, miner)

    _ = miner.add(message)
  }

  miner = restart(miner, is_json, settings).miner
  for message in after {
    invariant is_settled(earlier, miner)

    _ = miner.add(message)
  }

  (earlier, miner.add(second))
}

type Store = Map<(Int, Int), Template>

fn name_of(template: Template) -> (Int, Int) { (template.cluster_id, template.version) }

fn add_and_store(edit miner: Miner, edit store: Store, message: Str) -> Mined {
  mined = miner.add(message)
  if mined.change != :unchanged { store[name_of(mined.template)] = mined.template }
  mined
}

spec fn has_live_templates(store: Store, miner: Miner) -> Bool {
  every id: Int {
    if miner.cluster(id) is some(cluster) {
      store.get(name_of(cluster.template)) is some(stored) and identical(stored, cluster.template)
    }
  }
}

// Whether this is its cluster's current template, or the cluster has since widened or gone.
spec fn is_settled(template: Template, miner: Miner) -> Bool {
  miner.has_used(template.cluster_id)
    and if miner.cluster(template.cluster_id) is some(cluster) {
      identical(cluster.template, template) or cluster.template.version > template.version
    }
}
