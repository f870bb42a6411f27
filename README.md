# drain

A Stet package that learns the fixed wording and variable slots in a stream of messages, by the
Drain method. Each message comes back as a template and its parameters, which reproduce it exactly.
Use it to condense logs, or to group the descriptions on a bank statement.

Add it with `stet add PATH/TO/drain text/drain`, and then:

```stet
import text/drain { Miner, Settings }

fn main() {
  settings = Settings { threshold: 0.5, is_variable: drain.has_digit }
  var miner = Miner.new(settings)
  _ = miner.add("CARD PAYMENT TO TESCO 12.40")
  _ = miner.add("ATM WITHDRAWAL 50.00")
  mined = miner.add("CARD PAYMENT TO ALDI   7.15")

  Console.print("{mined.template}")                     // CARD PAYMENT TO <*> <*>
  Console.print(mined.parameters.values.join(", "))     // ALDI, 7.15
  Console.print(mined.template.fill(mined.parameters))  // CARD PAYMENT TO ALDI   7.15

  // Store this where you like. A later run loads it, and carries on with the same ids.
  saved = miner.save_json()
  var later = Miner.load_json(saved, settings).miner
  Console.print("{later.add("PAID IN 500.00").template.cluster_id}")  // 3

  // A lookup teaches the miner nothing.
  if later.look_up("ATM WITHDRAWAL 20.00") is some(found) {
    Console.print("{found.cluster.template}")  // ATM WITHDRAWAL <*>
  }

  // 2 CARD PAYMENT TO <*> <*>
  // 1 ATM WITHDRAWAL <*>
  // 1 PAID IN <*>
  for cluster in later.clusters() { Console.print("{cluster.count} {cluster.template}") }
}
```

demo/main.stet prints the templates of the lines that it reads:

    stet build demo/main.stet -o tmp/demo
    tmp/demo < demo/sample.log

Your first `stet release` takes a minute or two longer, since it proves some of this package's claims.

## Calls

| Call | What it does |
|-|-|
| `Miner.new(settings)` | Makes an empty miner. The settings may be left out. |
| `miner.add(message)` | Learns from a message. It returns its `template` and `parameters`, the `change` to the template (`created`, `widened` or `unchanged`), and any cluster that was `evicted` to make room. |
| `miner.look_up(message)` | Changes nothing. It returns none if `add` would start a new cluster, and otherwise the `cluster` that the message would join, as it stands now. If that template would be unchanged, it also returns the message's `parameters`. |
| `template.fill(parameters)` | Returns the message, and needs no miner. It fails if there are too few or too many values, or spacing at a position that the template doesn't have. It can't tell another message's parameters from the right ones. |
| `miner.clusters()`, `miner.cluster(id)` | Return the live clusters, oldest first, or one of them. Each has a `template` and a `count`. |
| `miner.messages_seen`, `miner.evicted_messages`, `miner.evicted_clusters` | The totals so far. |
| `miner.save_json()`, `miner.save_bytes()` | Return a save for you to store, and change nothing. |
| `Miner.load_json(saved, settings)`, `Miner.load_bytes(saved, settings)` | Return the `miner`, and the clusters that were `evicted` to fit its limits. They fail with a `LoadError` that says what's wrong. |

A template never changes: widening a cluster makes a new one, with the same `cluster_id` and the next
`version`. So to condense a stream, store the template whenever `change` isn't `unchanged`, and for
each message store those two numbers and the parameters. Templates and parameters can be saved as
JSON or bytes. A template's printed form is for people, since a message may have `<*>` as a word.

**Each `Miner.new` starts its ids at 1.** So if your store outlives a run, save the miner and load
it. If several miners share a store, even two that were loaded from one save, put a name for the
miner in each key. Otherwise a new template replaces an old one, and old messages come back with the
wrong words.

## Saving and loading

A miner can be saved between any two messages. A save's size goes with the live clusters, and the
same settings and stream always give the same save. It can't hold your marking function, so you give
the settings to each load. With the same ones, the miner carries on as if it had never stopped.

| If you load with | Then |
|-|-|
| Another `threshold`, or a higher limit on clusters | It applies to later messages. |
| A lower `max_leaf_clusters` or `max_clusters` | Each leaf that's over its limit loses the clusters that have waited longest for a message, and then so does the whole miner. They're returned in `evicted`, longest waiting first, and count in the evicted totals. Their ids are never used again. |
| Another `is_variable` | It's refused if it marks a fixed word of any saved template, and the error gives the word. Otherwise it applies to later messages. |
| Other `kept_words` | They apply to later messages, and the saved templates and counts stay as they are. A save doesn't hold them, so give them to each load. |
| Another `leading_words` or `max_branches` | It's refused, and the error names the setting. |

A load with a higher threshold, or with a marking function that marks less, can leave a live cluster
that its own messages no longer join, so they start a new count. To avoid that, keep the earlier
settings, or start a new miner for the new ones.

A kept word that you leave out at a load can be widened away for good, and listing it again only
starts a new count. So give the whole list to every load.

A save is also refused if it's cut short, isn't a save, or describes a miner that breaks a rule, such
as one whose counts don't add up. It has no checksum, so an edit that leaves a sound miner isn't
noticed.

A save with more than 1,000,000,000,000,000,000 (10^18) messages seen is refused, with the error that
it has no room to count. No real stream gets that far. A miner that's loaded at the limit goes on
counting, but once it has passed it, its own saves are refused too.

## After a crash

Your store may be newer than the last save, and a replay or a repeated load returns the same
evictions again. Follow these steps, and wherever a crash comes, your store ends up with each evicted
cluster once, and with none that's live. Their counts plus the live ones then equal `messages_seen`.

Each write has to happen whole or not at all, and be safely stored before the next begins. **A write
replaces whatever is under its key,** since a crash can leave a template or a count that's out of
date. Store each save with a note of its settings, in one write, and store the first before you add
any message.

**For each new message,** store these in order:

1. Its template, under the id and version, unless `change` is `unchanged`.
2. The message itself, as those two numbers and its parameters, under the miner's `messages_seen`.
3. The cluster that was `evicted`, if any, under its `cluster_id`.
4. A save, whenever you want one. The more often you save, the less there is to replay.

**On every restart,** do all of this before you add a new message. If you crash partway, start again
from the top.

1. Load the last save, with the settings that were stored with it.
2. Store each cluster in the load's `evicted`, under its `cluster_id`.
3. Add again, in order, the stored messages that came after the loaded miner's `messages_seen`. `fill`
   gives you their text, and they get the same ids and versions as before. Store each cluster that
   they evict, under its `cluster_id`, and nothing else.
4. Delete any stored evicted cluster whose id is now live. A load with lower limits leaves those
   behind, if you crash before its save is stored and then restart with more room.
5. Store a new save.

Then carry on with the first message that isn't in your store.

**To change the settings,** follow the steps for a restart, and load with the new ones in step 1. You
may only do that if the last save has every stored message, since a replay needs the settings that
its messages were first added with. So store a save first, or after a crash, go through the steps
once with the old settings and then again with the new.

## Settings

| Setting | Default | Meaning |
|-|-|-|
| `threshold` | 0.4 | The least similarity, from 0 to 1, at which a message joins a cluster. |
| `is_variable` | marks nothing | A named function that marks a word as always a slot, such as `drain.has_digit`. |
| `kept_words` | none | A set of words that stay in their messages' templates, such as `Set.of(["up", "down"])`. |
| `max_clusters` | 10,000 | The most live clusters. |
| `max_leaf_clusters` | 1,000 | The most clusters in one leaf of the tree. A message is compared with every cluster in up to 2^`leading_words` leaves. |
| `leading_words` | 1 | How many words at the start of a message the tree is keyed on. |
| `max_branches` | 100 | The most words that a node has a branch for, apart from its wildcard. |

A limit is at least 1, and a setting that's out of range panics. To check a number from outside, use
`drain.Limit.of(n)` or `drain.Similarity.of(x)`, which return none.

## Keeping the words that matter

By default, "link is up" and "link is down" are counted together as `link is <*>`. Name the words
that tell such events apart, and each gets its own cluster and count:

```stet
import text/drain { Miner, Settings }

fn main() {
  settings = Settings { is_variable: drain.has_digit, kept_words: Set.of(["up", "down"]) }
  var miner = Miner.new(settings)
  _ = miner.add("eth0 link is up")
  _ = miner.add("eth1 link is down")
  _ = miner.add("eth2 link is up")

  // 2 <*> link is up
  // 1 <*> link is down
  for cluster in miner.clusters() { Console.print("{cluster.count} {cluster.template}") }
}
```

An entry is compared with whole words, exactly, so "down" keeps neither "DOWN" nor "down.". Order and
repeats make no difference, and an entry that's empty or has whitespace in it matches nothing.

**A word that `is_variable` marks is a slot even if you list it,** and is grouped as if you hadn't. So
to keep "404", use a marking function that leaves it out, in place of `has_digit`.

## How messages are grouped

1. **Words.** A message is split at ASCII whitespace. Whitespace has no effect on grouping, and any
   that isn't a single space between two words goes in `parameters.spacing`.
2. **Candidates.** The tree finds the clusters with the same number of words and the same leading
   words. A new cluster's leading word is filed under a wildcard, which any word matches, if it's
   marked, has a digit, or finds no room for a branch.

   Once a node's branches are used up, later leading words share its wildcard, and can merge. To keep
   them apart, list them in `kept_words`, or start a new miner with a higher `max_branches`.
3. **Similarity** is the share of positions at which the message has the template's fixed word. A
   marked word is left out of the share where the cluster has only ever had marked words, so that
   timestamps and ids count neither for nor against a match.
4. **Kept words.** At any threshold, a candidate is passed over if joining it would put one of the
   message's kept words in a slot, or turn one of its own into a slot. In the similarity, a kept word
   counts like any other.
5. **The closest candidate** that's left and meets the threshold takes the message, and its words that
   differ become slots. A tie goes to the one that changes least, and then to the oldest. If there's
   none, the message starts a new cluster.

   A repeated message goes to the closest cluster too, even when its earlier one still fits it, so
   identical messages can be counted apart. Keep the words that tell those clusters apart, such as
   "REFUND", or for an exact count of one message, count it in your store.
6. **Eviction.** A new cluster in a full leaf evicts the one there that has waited longest for a
   message. Otherwise, in a full miner, it evicts the one that has waited longest of all.

   A full leaf evicts however empty the miner is, which with the defaults can happen with over 1,100
   shop names that lead messages of one length, or over 1,000 kept words in one wording. Raise
   `max_leaf_clusters` to fit them, at the cost of more comparisons for each message.

Grouping is a heuristic, and depends on the order of arrival. It's better and faster if you leave out
a header that every line has, such as a timestamp.

## What's proved

These hold for any settings and any stream, in a new miner or a loaded one, except where a rule says
otherwise. They assume that your `is_variable` returns, that memory doesn't run out, and that Stet's
own libraries keep their claims. The rules that span several calls are in proved.stet.

A loaded miner only knows what came before its save. It can give an id or a version from after that
save to another template, unless you follow the steps under "After a crash".

- **No panics.** `Miner.new`, `add`, `look_up`, `clusters`, `fill`, saving and loading always finish
  without a panic, unless one of the miner's 64-bit counters overflows.
- **Recovery.** Filling the template and parameters that `add` returned gives the message, byte for
  byte, whatever was added before or after it.
- **Versions.** An id and a version name one template in a miner, even across a save and a load
  with other settings.
- **Storing a template once.** If you store a template only when `change` isn't `unchanged`, and look
  it up by its id and version, you still get every message back. That's proved for a run that starts
  with `Miner.new` and has no load. After a load you need the earlier runs' templates too, since
  `add` returns those as `unchanged`.
- **Saved records.** You also get the message back after its template and its parameters have each
  been written and read, as JSON or as bytes.
- **Saved miners.** If a miner's save loads, with any settings, each of its clusters is either live
  or returned as evicted, with the same template and count, and there are no others. Only those
  evictions change the totals, and no id from before the save is issued again. With the miner's own
  settings, and at most 10^18 messages seen, the save isn't refused, except perhaps for too many
  branches, which only tests rule out.
- **Bad saves.** In whatever loads, the counts add up, no two clusters share an id, each fixed word is
  one word, and the limits that you gave hold. Nothing loads with another `leading_words` or
  `max_branches`, or with an `is_variable` that marks one of its fixed words.
- **Room to count.** Nothing loads with more than 10^18 messages seen. In whatever loads, the totals,
  the next id, and each cluster's count and version can all grow by 8 * 10^18 without overflowing.
- **Lookups.** A lookup gives the cluster that `add` would join, or none if `add` would start one. It
  has parameters exactly when the template would be unchanged, and they fill it to give the message.
- **Counts.** Each `add` counts one message, and the live clusters' counts plus `evicted_messages`
  equal `messages_seen`. `evicted_messages` grows by exactly the count of the cluster that `add`
  reports as evicted. No cluster changes or goes but that one and the message's own. `clusters()`
  lists each live one once, oldest first.
- **Limits.** There are never more than `max_clusters` live clusters, or `max_leaf_clusters` in one
  leaf. No node has branches for more than `max_branches` words, and the tree has at most
  `max_clusters * (leading_words + 1)` nodes. An evicted cluster leaves both the tree and the order of
  eviction. None of that limits the bytes that a cluster holds.
- **Eviction.** `add` only evicts a cluster for a new one, and only if the miner or the new one's
  leaf is full.
- **Words.** A message is split into words at ASCII whitespace, and its template has a fixed word or
  a slot for each. A word that `is_variable` marks is a slot there, and is never a fixed word of any
  live template. `has_digit` marks exactly the words that have one of 0 to 9.
- **The choice of cluster.** A message joins the closest candidate that meets the threshold and loses
  no kept word, with ties settled as above. It only starts a new cluster if there's none. The
  candidates are the clusters of its length that are filed under its leading words, where a wildcard
  matches any word. They include every one of that length whose template starts with those words.
  Similarities are compared as floating-point numbers.
- **Kept words.** Each of a message's kept words shows, in its place, in the template that `add`
  returns, unless `is_variable` marks it. Widening a template never costs it a kept word. Both go by
  the miner's current list, so a word that you leave out at a load can become a slot.
- **Widening.** A new template has all of its message's unmarked words. A message that joins it turns
  the words that differ into slots, and no others. Unless the threshold is 0, widening leaves at least
  one fixed word.

The compiler also checks that `Miner.new`, `add`, `look_up`, saving and loading use no clock, random
numbers or other input, and that saving and looking up can't change the miner.

## What's only tested

- Which leading words are filed under a wildcard, and which cluster is evicted. These are compared
  with a plain model on generated streams (tests/model.tests).
- Saving and loading with the same settings evicts nothing and changes no later answer, which takes
  the same candidates and the same order of eviction. It's compared with a miner that never stopped.
- After a crash, adding the later messages again gives them the same ids and versions.
- The steps under "After a crash" leave each evicted cluster in the store once, and none that's live.
  A caller that follows them is crashed between its writes, in restarts too (tests/saves/crash.tests).
- Which clusters a load with lower limits evicts, and their order. These are compared with the model.
- Which error a bad save gives.
- A replay gives the same results, and the same save.
- A repeated message starts no new cluster while its last one is live, if the settings stay the same.
- The default settings.
- Reading a record or a miner that an earlier version of the package saved.
- Half a million messages with constant eviction, a message of a million words, and a miner that's
  filled to its default limits (test/large.stet).
- A million kept words, and one that parts two messages of a million words (test/large.stet).
- 10,000 clusters of ten words are saved and loaded within a second (test/large.stet).
- A new project that adds the package can be released (slow/importer.sh).

A setting's range is checked at run time, as the `Settings` are built.

On one core, the demo mines a million lines of 300 wordings in about half a second. A million lines
of up to 12 random words, which keep the miner full, take about a minute and under 40 MB. Saving and
loading 10,000 clusters of ten words takes about 15 ms, for 2.5 MB of JSON or 1.1 MB of bytes.
