# drain

This Stet package learns the recurring wording in a stream of messages, by the Drain method. You give
it one message at a time, and it returns a template, such as `CARD PAYMENT TO <*> <*>`, and the
parameters that fill the template's slots. Together they give you the message back exactly. Messages
with the same wording are counted in one cluster, so you can use it to condense logs, or to group the
descriptions on a bank statement.

## Getting started

In an empty folder, make a program and add the package, where `PATH/TO/drain` is this file's folder:

```sh
stet new . tool empty
stet add PATH/TO/drain text/drain
```

Replace src/main.stet with this:

```stet
import text/drain { Miner, Settings }

fn main() {
  // A word that has a digit is always a slot.
  var miner = Miner.new(Settings { is_variable: drain.has_digit })
  _ = miner.add("CARD PAYMENT TO TESCO 12.40")
  _ = miner.add("ATM WITHDRAWAL 50.00")
  mined = miner.add("CARD PAYMENT TO ALDI   7.15")

  Console.print("template: {mined.template}")
  Console.print("values: {mined.parameters.values.join(", ")}")
  Console.print("message: {mined.template.fill(mined.parameters)}")
  for cluster in miner.clusters() { Console.print("{cluster.count} x {cluster.template}") }
}
```

Then `stet run` prints:

```text
template: CARD PAYMENT TO <*> <*>
values: ALDI, 7.15
message: CARD PAYMENT TO ALDI   7.15
2 x CARD PAYMENT TO <*> <*>
1 x ATM WITHDRAWAL <*>
```

Your first `stet release` takes a few minutes, since it proves some of this package's claims again.
To try the package on a log without writing any code, run `stet run demo/main.stet < demo/sample.log`
in the package's own folder.

## Calls

| Call | What it does |
|-|-|
| `Miner.new(settings)` | It makes an empty miner. You may leave out the settings. |
| `miner.add(message)` | It learns from a message. It returns the `template` and `parameters`, the `change` to the template (`created`, `widened` or `unchanged`), and any cluster that was `evicted` to make room. |
| `miner.look_up(message)` | It returns the `cluster` that the message would join, or none if it would start one, and changes nothing. It also returns the `parameters` if the template already fits. |
| `template.fill(parameters)` | It returns the message, and needs no miner. It only checks the number of values and the positions of the spacing, so it can't tell wrong or damaged parameters from the right ones. |
| `miner.clusters()`, `miner.cluster(id)` | They return the live clusters, oldest first, or one of them. Each has a `template` and a `count`. |
| `miner.messages_seen`, `miner.evicted_messages`, `miner.evicted_clusters` | These are the totals so far. |
| `miner.save_json()`, `miner.save_bytes()` | They return a save for you to store, and change nothing. |
| `Miner.load_json(saved, settings)`, `Miner.load_bytes(saved, settings)` | They return the `miner` and any clusters that were `evicted` to fit its limits, or fail with a `LoadError` that says what's wrong. |

A template never changes. Widening a cluster makes a new one, with the same `cluster_id` and the next
`version`. So to condense a stream, store the template whenever `change` isn't `unchanged`, and store
each message as those two numbers and its parameters. Store templates and parameters as JSON or bytes,
and not as they print, since a message may have `<*>` as a word.

## Settings

| Setting | Default | Meaning |
|-|-|-|
| `threshold` | 0.4 | A message only joins a cluster if their similarity, from 0 to 1, is at least this. |
| `is_variable` | marks nothing | A word that this named function marks is always a slot. `drain.has_digit` is ready-made. |
| `kept_words` | none | These words stay in their templates, so keeping "up" and "down" stops "link is up" and "link is down" from merging. An entry has to match a whole word exactly. |
| `max_clusters` | 10,000 | The miner holds at most this many live clusters. |
| `max_leaf_clusters` | 1,000 | One leaf of the tree holds at most this many. A message is compared with every cluster in up to 2^`leading_words` leaves. |
| `leading_words` | 1 | The tree is keyed on this many words at the start of a message. |
| `max_branches` | 100 | A node of the tree has branches for at most this many words, and a wildcard for the rest. |

Each `max_` setting is at least 1, and a setting that's out of range panics. To check a number from
outside, use `drain.Limit.of(n)` or `drain.Similarity.of(x)`, which return none if it's out of range.

## How messages are grouped

1. The message is split into words at ASCII whitespace. Any whitespace that isn't a single space
   between two words goes in `parameters.spacing`, and has no effect on grouping.
2. A tree finds the candidates, which are the clusters with the same number of words and the same
   leading words. A new cluster's leading word is filed under a wildcard, which any word matches, if
   it's marked, has a digit, or finds no room for a branch.
3. A candidate is passed over if joining it would put a kept word, its own or the message's, in a slot.
4. The similarity is the share of positions at which the message has the template's fixed word. A
   kept word counts like any other, but a marked word is left out of that share where the cluster has
   only ever had marked words.
5. The most similar candidate that meets the threshold takes the message, and its words that differ
   become slots. A tie goes to the one that changes least, and then to the oldest. If there's no such
   candidate, the message starts a new cluster.
6. A new cluster in a full leaf evicts the one there that has waited longest for a message. Otherwise,
   in a full miner, it evicts the one that has waited longest of all.

## Saving and loading

You can save a miner between any two messages, and the save's size goes with the live clusters. It
holds neither your marking function nor your kept words, so you give the settings to each load. With
the same settings, the miner carries on as if it had never stopped:

```stet
import text/drain { Miner, Settings }

fn main() {
  settings = Settings { is_variable: drain.has_digit, kept_words: Set.of(["up", "down"]) }
  var miner = Miner.new(settings)
  _ = miner.add("eth0 link is up")
  saved = miner.save_json()  // Store this where you like.

  var later = Miner.load_json(saved, settings).miner
  _ = later.add("eth1 link is down")
  _ = later.add("eth2 link is up")
  for cluster in later.clusters() { Console.print("{cluster.count} x {cluster.template}") }
  if later.look_up("eth3 link is down") is some(found) {
    Console.print("eth3 would join cluster {found.cluster.template.cluster_id}")
  }
}
```

```text
2 x <*> link is up
1 x <*> link is down
eth3 would join cluster 2
```

A load refuses a save that's cut short, isn't a save, or breaks a rule, as when its counts don't add
up. It also refuses another `leading_words` or `max_branches`, and an `is_variable` that marks a fixed
word of a saved template. Any other change of settings applies to later messages.

If you lower a limit on clusters, each leaf that's over its limit loses the clusters that have waited
longest, and then so does the whole miner. They're returned in `evicted`, longest waiting first, and
count in the evicted totals.

## After a crash

Your store may be newer than the last save, and a replay or a repeated load returns the same
evictions again. Follow these steps, and wherever a crash comes, your store ends up with each evicted
cluster once, and with none that's live. Their counts plus the live ones then equal `messages_seen`.

Each write has to happen whole or not at all, and be safely stored before the next begins. **A write
replaces whatever is under its key,** since a crash can leave a template or a count that's out of
date. Store each save with a note of its settings, in one write, and store the first before you add
any message.

**For each new message,** store these in order:

1. Store its template under the id and version, unless `change` is `unchanged`.
2. Store the message, as those two numbers and its parameters, under the miner's `messages_seen`.
3. Store the cluster that was `evicted`, if any, under its `cluster_id`.
4. Store a save whenever you want one. The more often you save, the less there is to replay.

**On every restart,** do all of this before you add a new message. If you crash partway, start again
from the top. Afterward, carry on with the first message that isn't in your store.

1. Load the last save, with the settings that were stored with it.
2. Store each cluster in the load's `evicted`, under its `cluster_id`.
3. Add again, in order, the stored messages that came after the loaded miner's `messages_seen`. `fill`
   gives you their text, and they get the same ids and versions as before. Store each cluster that
   they evict, under its `cluster_id`, and nothing else.
4. Delete any stored evicted cluster whose id is now live. A load with lower limits leaves those
   behind, if you crash before its save is stored and then restart with more room.
5. Store a new save.

**To change the settings,** follow the steps for a restart, and load with the new ones in step 1. You
may only do that if the last save has every stored message, since a replay needs the settings that
its messages were first added with. So store a save first, or after a crash, go through the steps
once with the old settings and then again with the new.

## Limits, and what to do about them

| Limit | What to do |
|-|-|
| Each `Miner.new` starts its ids at 1, and two loads of one save issue the same ids. In a shared store, one template would replace another, and old messages would come back with the wrong words. | If your store outlives a run, save the miner and load it. If several miners share a store, put the miner's name in each key. |
| Grouping is a heuristic, and depends on the order of arrival. A header that every line has makes it worse and slower. | Leave out any such header, like a timestamp. |
| A repeated message goes to the closest cluster, even when its earlier one still fits, so identical messages can be counted apart. | Keep the words that tell those clusters apart, such as "REFUND". For an exact count of one message, count it in your store. |
| Once a node's branches are used up, later leading words share its wildcard, and can merge. | List them in `kept_words`, or start a new miner with a higher `max_branches`. |
| A full leaf evicts however empty the miner is. With the defaults, that can happen with over 1,100 shop names that lead messages of one length, or over 1,000 kept words in one wording. | Raise `max_leaf_clusters`, which costs more comparisons for each message. |
| A word that `is_variable` marks is a slot even if you keep it. | To keep "404", use a marking function that leaves it out, in place of `has_digit`. |
| After a load with a higher threshold, or a function that marks less, a cluster's own messages may no longer join it, and then they start a new count. | Keep the earlier settings, or start a new miner for the new ones. |
| A kept word that you leave out at a load can be widened away for good, and listing it again only starts a new count. | Give the whole list to every load. |
| Nothing limits a message's bytes, and a cluster keeps its fixed words. | Limit the length of untrusted messages yourself. |
| A save has no checksum, so an edit that leaves a sound miner isn't noticed. | Store a checksum with it, if your storage could damage it. |
| A save with more than 10^18 messages seen is refused. A miner that's loaded at that limit goes on counting, but its own saves are then refused. | No real stream gets that far, so treat such a save as damaged. |

## What's proved

The compiler proves these for any settings and any stream. The proofs assume that your `is_variable`
returns, that memory doesn't run out, and that Stet's own libraries keep their claims. The exact
wording is in the claims of drain.stet and proved.stet.

About your messages:

- You get each message back byte for byte, whatever was added before or after it, and also after its
  template and parameters have been written and read as JSON or bytes.
- An id and a version name one template in a miner, even across a save and a load. A miner that's
  loaded from an older save can issue later ones again, which is why a crash needs the steps above.
- Storing each template once is enough to get every message back, in a run that has no load.
- The live clusters' counts plus `evicted_messages` always equal `messages_seen`.

About grouping:

- A message joins the closest candidate that meets the threshold and loses no kept word, and only
  starts a cluster if there's none. Joining turns just the words that differ into slots.
- A marked word is always a slot. A kept word that isn't marked shows in its message's template, and
  no widening removes it while it's on the list.
- The limits on clusters and branches always hold, and the tree has at most
  `max_clusters * (leading_words + 1)` nodes.
- Adding only evicts to make room in a full leaf or a full miner, and it returns what it evicted.
- A lookup gives the cluster that adding would join, and changes nothing.

About loading and panics:

- If a miner's save loads, each of its clusters is live or is returned as evicted, with the same
  template and count.
- Whatever loads has counts that add up, keeps to your limits, and has room to count 8 * 10^18 more.
- `Miner.new`, `add`, `look_up`, `clusters`, `fill`, saving and loading finish without a panic, unless
  one of the miner's 64-bit counters overflows.

## What's only tested

- Tests compare the miner with a plain model, to check which leading words go under a wildcard and
  which clusters are evicted, by adding or by a load with lower limits.
- They check that a miner's own save loads with the same settings, evicts nothing and changes no
  later answer.
- They check that replaying a stream gives the same results and the same save. The compiler also
  checks that the miner uses no clock or random numbers.
- They follow the steps under "After a crash", and crash between the writes.
- They check the default settings, the error that each bad save gives, and that saves and records from
  earlier versions still load.
- They check that, with the same settings, a repeated message starts no new cluster while its last
  one is live.
- test/large.stet runs half a million messages, a message of a million words and a million kept words.
  It also saves and loads 10,000 clusters within a second.
- slow/importer.sh releases this page's examples in a new project, and compares what they print.

On one core, the demo mines a million lines of 300 wordings in about half a second. A million lines
of up to 12 random words, which keep the miner full, take a minute or two and under 40 MB.
