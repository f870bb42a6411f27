# Reviews

## 2027-01-06, at 9732c0d: no bug found

### For the owner to decide

The documents allow each of these, but it could hurt a user, and nothing warns of it at run time.

1. **Should a kept word outrank `is_variable`?** This is the open question in NOTES.md. With
   `has_digit`, and "200" and "404" kept, "GET /login 200" and "GET /login 404" are counted together
   as `GET /login <*>`. The ticket says that a kept word shows, and SPEC.md that a marked one is
   always variable.
2. **Should a load that drops the kept words say so?** Keep "up" and "down", add "link is up" twice,
   save, and load with `Settings {}`. "link is down" widens cluster 1 to `link is <*>`, for good.
   Once the list is back, "link is up" starts a new count. The ticket lets the list differ, so one
   that's forgotten looks like one that's meant.
3. **Should kept words be able to fill a leaf?** Keep "shop0" to "shop1000", and add "card payment
   to" each of them in turn, five times over. 4,005 of the 5,005 messages end up in evicted clusters
   and every live count is 1, though the miner is only a tenth full. Each eviction is returned, as the
   ticket asks, but a long list needs a higher `max_leaf_clusters`.

These gaps are older, and the ticket "Keep a miner between runs" or NOTES.md accepts them. Each was
seen again:

- Two loads of one save issue the same ids. Cluster 2, version 1 was `PAID IN <*>` in one miner and
  `CASH OUT <*>` in the other, so skipping README.md's steps after a crash corrupts a store.
- Damage can go unnoticed. With " -" as its spacing, `fill` gives "PAID IN -500.00" for
  "PAID IN 500.00". A save with "IN" changed to "ON" loads, under the same id and version.
- With `has_digit`, "REFUND CARD PAYMENT 3.00" joins "7ELEVEN CARD PAYMENT 3.00", and
  "12.40 2027-01-06" joins "eth0:down err=5".
- A save that's edited to be one message short of the largest Int loads, and the second `add` panics.

### What was tried

- **Grouping,** from a project that imports the package: the ticket's seven cases, and 3,000 random
  streams against a separate model. All 810,000 adds, 900,000 lookups and 36,000 loads agreed. The
  streams had many ties, thresholds from 0 to 1, limits from 1 to the largest Int, and loads in both
  formats that changed the kept words, the marking, the threshold and the limits.
- **Odd text,** in those streams: NUL, byte-order marks, Unicode spaces, quotes, JSON and `<*>` as
  words. Every message came back exactly through JSON and through bytes. Editing a returned template
  left the miner alone.
- **Crashes:** 500 replays from an older save, in a new process, gave the same answers and saves.
- **Bad saves:** cuts at every byte, 200,000 random edits, a million nested brackets, a repeated
  field and two saves in one. None panicked or hung, and every cut was reported as one.
- **Time:** with no kept words, the demo prints the same as before the ticket, and as fast, within
  noise. With 1,000 or a million kept words, a full leaf takes up to twice as long. The worst case
  found was a 1 MB word against a full leaf, at 0.2 s a message, or 1 ms with no kept words. A million
  clusters are saved and loaded in 2 s.
- **Releasing:** that project released from an empty cache, and slow/importer.sh passes.
