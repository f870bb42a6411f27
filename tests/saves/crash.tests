// Keeps a store by README.md's steps under "After a crash", and crashes between its writes.
// `Run` is those steps as code, so change the two together.

import drain { Cluster, Mined, Miner, Parameters, Settings, Template }
import random
import ../helpers { Format, digits, load, save, summary, trained }

// A stored message, which names its template.
type Record { cluster_id: Int, version: Int, parameters: Parameters }

type Write =
  | template(Template)
  | message(Record)
  | evicted(Cluster)
  | delete_evicted(cluster_id: Int)
  | save(List<u8>, Settings)

// All that outlives a crash.
type Store {
  format: Format,
  saved: List<u8>,
  settings: Settings,
  templates: Map<(Int, Int), Template> = Map(),
  records: List<Record> = [],
  evicted: Map<Int, Cluster> = Map(),
}

fn Store.new(format: Format, take settings: Settings) -> Store {
  Store { format, saved: save(Miner.new(settings), format), settings }
}

fn Store.after(self, writes: [Write]) -> Store {
  var store = copy self
  for write in writes {
    match write {
      :template(template) => store.templates[(template.cluster_id, template.version)] = template
      :message(record) => store.records.push(record)
      :evicted(cluster) => store.evicted[cluster.template.cluster_id] = cluster
      :delete_evicted(id) => _ = store.evicted.swap_remove(id)
      :save(saved, settings) => {
        store.saved = saved
        store.settings = settings
      }
    }
  }

  store
}

fn Store.messages(self) -> List<Text> {
  @records.map(record => @templates[(record.cluster_id, record.version)].fill(record.parameters))
}

fn Store.evicted_clusters(self) -> List<Cluster> {
  @evicted.values().sorted_by(cluster => cluster.template.cluster_id)
}

// One run of the caller's program. It lists its writes in order, so that a test can crash it at any
// point by applying only the first few.
type Run { found: Store, miner: Miner, writes: List<Write> = [] }

fn Run.start(store: Store, settings: Settings) -> Run {
  loaded = load(store.saved, store.format, settings)
  var run = Run { found: store, miner: loaded.miner }
  for cluster in loaded.evicted { run.writes.push(:evicted(cluster)) }
  for message in store.messages()[run.miner.messages_seen..] {
    if run.miner.add(message).evicted is some(cluster) { run.writes.push(:evicted(cluster)) }
  }

  for cluster in run.miner.clusters() {
    id = cluster.template.cluster_id
    if store.evicted.has(id) { run.writes.push(:delete_evicted(id)) }
  }

  run.save()
  run
}

fn Run.add(edit self, message: Str) {
  Mined { template, parameters, change, evicted } = @miner.add(message)
  if change != :unchanged { @writes.push(:template(template)) }
  record = Record { cluster_id: template.cluster_id, version: template.version, parameters }
  @writes.push(:message(record))
  if evicted is some(cluster) { @writes.push(:evicted(cluster)) }
}

fn Run.save(edit self) {
  @writes.push(:save(save(@miner, @found.format), @miner.settings))
}

// The store once all of the writes so far are made.
fn Run.store(self) -> Store { @found.after(@writes) }

// The store as a crash would leave it before each write from this one on, and after the last.
fn Run.crashes(self, from: Int = 0) -> List<Store> {
  List.filled_by(@writes.size + 1 - from, later => @found.after(@writes[..from + later]))
}

fn Run.expect_counts_add_up(self) {
  expect (@miner.clusters() + @store().evicted_clusters()).sum(cluster => cluster.count)
    == @miner.messages_seen
}

test "an eviction that the replay returns again is stored once" {
  settings = Settings { max_clusters: 1 }
  var run = Run.start(Store.new(each(Format.all), settings), settings)
  for _ in 0..2 { run.add("disk full") }
  run.save()
  run.add("reboot")

  restarted = Run.start(run.store(), settings)
  expect restarted.writes[0] is :evicted(again) and summary([again]) == ["1 x2: disk full"]
  expect summary(restarted.store().evicted_clusters()) == ["1 x2: disk full"]
  expect summary(restarted.miner.clusters()) == ["2 x1: reboot"]
  expect restarted.miner.messages_seen == 3
}

test "the totals are right after a crash at any write, and another during the replay" {
  settings = Settings { ..digits(), max_clusters: 2 }
  messages = ["paid ann 5", "disk full", "paid bo 7", "reboot", "disk full", "disk gone"]
  save_point = each(0..=messages.size)
  var run = Run.start(Store.new(each(Format.all), settings), settings)
  for message in messages[..save_point] { run.add(message) }
  run.save()
  writes_with_save = run.writes.size
  for message in messages[save_point..] { run.add(message) }

  for crashed in run.crashes(from: writes_with_save) {
    for crashed_again in Run.start(crashed, settings).crashes() {
      var last = Run.start(crashed_again, settings)
      last.expect_counts_add_up()

      for message in messages[last.miner.messages_seen..] { last.add(message) }
      expect summary(last.store().evicted_clusters()) == ["1 x2: paid <*> <*>", "2 x1: disk full"]
      expect summary(last.miner.clusters()) == ["3 x1: reboot", "4 x2: disk <*>"]
      expect last.miner.messages_seen == 6
    }
  }
}

test "a load's eviction is stored once if it's repeated, and not at all if it's undone" {
  var run = Run.start(Store.new(each(Format.all), Settings {}), Settings {})
  for message in ["disk full", "disk full", "reboot"] { run.add(message) }
  run.save()

  one = Settings { max_clusters: 1 }
  lowered = Run.start(run.store(), one)
  expect summary(lowered.store().evicted_clusters()) == ["1 x2: disk full"]
  for crashed in lowered.crashes().filter(store => store.saved == lowered.found.saved) {
    repeated = Run.start(crashed, one)
    expect summary(repeated.store().evicted_clusters()) == ["1 x2: disk full"]
    expect summary(repeated.miner.clusters()) == ["2 x1: reboot"]

    undone = Run.start(crashed, Settings {})
    expect undone.store().evicted_clusters().is_empty()
    expect summary(undone.miner.clusters()) == ["1 x2: disk full", "2 x1: reboot"]
  }
}

// The stored messages say what's right: each cluster that they name is either live or stored as
// evicted, once, with as many messages as name it and the template that the last one was given.
fn Run.expect_each_message_counted_once(self, sent: [Text]) {
  store = @store()
  expect store.messages() == sent and @miner.messages_seen == sent.size

  var expected = Map<Int, Cluster>()
  for record in store.records {
    count = (expected.get(record.cluster_id)?.count else 0) + 1
    template = store.templates[(record.cluster_id, record.version)]
    expected[record.cluster_id] = Cluster { template, count }
  }

  held = @miner.clusters() + store.evicted_clusters()
  expect held.sorted_by(cluster => cluster.template.cluster_id) == expected.values()
}

fn any_settings(edit rng: random.Rng) -> Settings {
  Settings {
    ..digits(),
    threshold: F64(rng.below(5)) / 4.0,
    max_clusters: 1 + rng.below(5),
    max_leaf_clusters: 1 + rng.below(3),
    kept_words: if rng.below(2) == 0 { Set.of(["up"]) } else { Set() },
  }
}

// The words are few, so that clusters are often joined and widened as well as evicted.
fn any_message(edit rng: random.Rng) -> Text {
  words = ["link", "up", "down", "eth0"]
  List.filled_by(1 + rng.below(3), _ => words[rng.below(words.size)]).join(" ")
}

// A message that a crash kept out of the store isn't sent again, so its successor may be given the
// same id and version for another template.
test "whatever the crashes and changes of settings, each message is counted once" (
  format: Format,
  seed: u64,
) {
  var rng = random.new(seed), sent = List<Text>()
  var store = Store.new(format, any_settings(edit rng))
  for _ in 0..30 {
    is_all_saved = load(store.saved, format, store.settings).miner.messages_seen == sent.size
    var run = Run.start(store, if is_all_saved { any_settings(edit rng) } else { store.settings })
    run.expect_each_message_counted_once(sent)

    for _ in 0..rng.below(5) {
      message = any_message(edit rng)
      sent.push(message)
      run.add(message)
      if rng.below(4) == 0 { run.save() }
      run.expect_each_message_counted_once(sent)
    }

    crashes = run.crashes()
    store = crashes[rng.below(crashes.size)]
    sent.truncate(store.records.size)
  }
}

test "after a crash, the messages since the last save get the same ids and versions again" {
  format = each(Format.all)
  settings = Settings { ..digits(), max_clusters: 2 }
  messages = ["paid ann 5", "disk full", "paid bo 7", "reboot", "disk full", "disk  gone"]
  saved = save(trained(settings, messages[..each(0..=messages.size)]), format)
  var crashed = Miner.new(settings)
  store = messages.map(message => crashed.add(message))

  var miner = load(saved, format, settings).miner
  for mined in store[miner.messages_seen..] {
    expect miner.add(mined.template.fill(mined.parameters)) == mined
  }

  expect save(miner, format) == save(crashed, format)
}
