# Reviews

The owner has settled every question below. Grouping and loading with other settings stay as built,
and README.md gives their limits. Its steps after a crash now cover evictions, and a load refuses a
save with more than 10^18 messages seen.

## 2027-01-06, at 766f119: no bug found

A second review of the same code, which looked where the one below didn't.

### For the owner to decide

The documents allow each of these too, but a user could be misled by the counts.

1. **Should a repeated message stay in the cluster that still fits it?** With the defaults, add "CARD
   PAYMENT AT TESCO YORK", "CARD PAYMENT TO ALDI LEEDS", "CARD REFUND AT TESCO YORK", and the first
   again. It fits its own cluster, `CARD PAYMENT <*> <*> <*>`, but the refund's is more similar, so it
   widens that to `CARD <*> AT TESCO YORK`. Two identical payments are counted apart.
2. **Should "After a crash" warn that evictions are returned again?** With `max_clusters: 1`, add "disk
   full" twice, save, and add "reboot", which evicts cluster 1 with a count of 2. The replay returns
   that eviction again, so a store that appends evictions counts those messages twice.
3. **Should a load say when its settings strand a cluster?** Save `error <*> on login`, and load with a
   threshold of 0.9. No message can score over 0.75 there, so it stays live and takes none, and its own
   "error 404 on login" starts a new count. So does "took 1 2 3", once `has_digit` is left out at a load.
4. **Do the defaults suit statements that start with the shop's name?** With `has_digit`, once 100
   first words have come at that length, "TESCO CARD PAYMENT 3.00" and "ALDI CARD PAYMENT 3.00" are
   merged, though the first 100 shops stay apart. And 1,101 shops as "NAME 12.40", in turn and five
   times over, put 4,005 of 5,505 messages in evicted clusters, with the miner a ninth full. With 1,100
   none is evicted. So the last review's third question arises without kept words too.

### What was tried

- **Several callers:** eight tasks shared a miner for 160,000 adds, with lookups and saves between
  them, and the counts added up. 64 copies of one miner, each fed in its own task, matched fresh
  replays and left the original alone. Their marking function carried a set that was later changed.
- **Other kinds of caller:** the program with the shared miner, which also kept `Mined`, `Found` and
  `Cluster` in its own JSON and bytes, released from an empty cache. A wrapper built for JavaScript,
  WebAssembly and Python gave identical saves over 20,000 lines and 200 loads. For Python it has to
  catch `LoadError`, which the compiler won't export from a private module.
- **Thresholds:** every hundredth from 0 to 1, at every length up to 100 words, with just enough
  agreeing words and with one fewer. All 20,100 cases agreed with exact fractions.
- **Saves that another tool rewrote:** sorted keys, indentation, CR LF, `\u` escapes, a byte-order mark
  and a last newline. Each loaded as the same miner, and a cut at any character was reported as one.
  Huge and fractional counts were refused.
- **Sizes:** every Unicode character, and words, gaps and slot counts on each side of every power of two
  up to 2^20, came back from records and saves in both formats.
- **Memory** stayed at 15 MB through 20 million evictions, and didn't grow over 300 reloads.
- **Time:** a real package log, with 0 to 100 leading words, and saves whose ids were spaced to collide
  in a map, had no stall. The worst case found was 10,000 clusters built so that one message reaches
  them all through 20 leading words, at 21 ms a message against 0.4 ms with one. README.md warns of it.
- **The demo:** no input, no last newline, CR LF, a byte-order mark, its own output, and input or
  output that fails, which it reports.

## 2027-01-06, at 9732c0d: no bug found

### For the owner to decide

The documents allow each of these, but it could hurt a user, and nothing warns of it at run time.

1. **Should a kept word outrank `is_variable`?** This is the open question in NOTES.md. With
   `has_digit`, and "200" and "404" kept, "GET /login 200" and "GET /login 404" are counted together
   as `GET /login <*>`. The ticket says that a kept word shows, and SPEC.md that a marked one is
   always variable.
2. **Should a load that drops the kept words say so?** Keep "up" and "down", add "link is up" twice,
   save, and load with `Settings {}`. "link is down" widens cluster 1 to `link is <*>`, for good.
   Once the list is back, "link is up" starts a new count. The ticket lets the list differ, so one
   that's forgotten looks like one that's meant.
3. **Should kept words be able to fill a leaf?** Keep "shop0" to "shop1000", and add "card payment
   to" each of them in turn, five times over. 4,005 of the 5,005 messages end up in evicted clusters
   and every live count is 1, though the miner is only a tenth full. Each eviction is returned, as the
   ticket asks, but a long list needs a higher `max_leaf_clusters`.

These gaps are older, and the ticket "Keep a miner between runs" or NOTES.md accepts them. Each was
seen again:

- Two loads of one save issue the same ids. Cluster 2, version 1 was `PAID IN <*>` in one miner and
  `CASH OUT <*>` in the other, so skipping README.md's steps after a crash corrupts a store.
- Damage can go unnoticed. With " -" as its spacing, `fill` gives "PAID IN -500.00" for
  "PAID IN 500.00". A save with "IN" changed to "ON" loads, under the same id and version.
- With `has_digit`, "REFUND CARD PAYMENT 3.00" joins "7ELEVEN CARD PAYMENT 3.00", and
  "12.40 2027-01-06" joins "eth0:down err=5".
- A save that's edited to be one message short of the largest Int loads, and the second `add` panics.

### What was tried

- **Grouping,** from a project that imports the package: the ticket's seven cases, and 3,000 random
  streams against a separate model. All 810,000 adds, 900,000 lookups and 36,000 loads agreed. The
  streams had many ties, thresholds from 0 to 1, limits from 1 to the largest Int, and loads in both
  formats that changed the kept words, the marking, the threshold and the limits.
- **Odd text,** in those streams: NUL, byte-order marks, Unicode spaces, quotes, JSON and `<*>` as
  words. Every message came back exactly through JSON and through bytes. Editing a returned template
  left the miner alone.
- **Crashes:** 500 replays from an older save, in a new process, gave the same answers and saves.
- **Bad saves:** cuts at every byte, 200,000 random edits, a million nested brackets, a repeated
  field and two saves in one. None panicked or hung, and every cut was reported as one.
- **Time:** with no kept words, the demo prints the same as before the ticket, and as fast, within
  noise. With 1,000 or a million kept words, a full leaf takes up to twice as long. The worst case
  found was a 1 MB word against a full leaf, at 0.2 s a message, or 1 ms with no kept words. A million
  clusters are saved and loaded in 2 s.
- **Releasing:** that project released from an empty cache, and slow/importer.sh passes.
