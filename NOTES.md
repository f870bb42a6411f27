# Notes

## Open questions
- Should a miner survive a restart? It can't be saved, and a new one starts its ids at 1 again. A caller who keeps one store across runs overwrites old templates, and `fill` can't tell: "PAID IN 500.00" comes back as "CASH OUT 500.00". README.md tells callers to put the run in their key. The alternatives are a miner that can be saved, or a setting for the first id.
- Should `fill` refuse parameters that `add` could never have returned? It only checks the number of values and the positions of the spacing, so a damaged record can have an empty value, or words as its spacing.
- Should messages that have only marked words be grouped? Today those of one length share a cluster, so with `has_digit`, "eth0:down err=5" and "12.40 2027-01-06" are counted together as `<*> <*>`. The alternative is a cluster for each.
- Should a wildcard take in leading words that look fixed? With `has_digit`, once "7ELEVEN CARD PAYMENT 3.00" has come, "REFUND CARD PAYMENT 3.00" joins it, though in the other order they stay apart. The alternative is to keep an unmarked word with no digit out of such a cluster, which would split "web01 has started" from "db has started".
- Should clusters that print the same be merged? A marked slot and a learned one both print as `<*>`, so two live clusters can look alike, each with part of the count.
- Should there be a limit on bytes? The limits count clusters, a message may be of any length, and a cluster keeps its fixed words. So a caller with untrusted input has to limit its length.
- SPEC.md speaks of "cluster limits" without naming them. They are taken to be a limit on all live clusters, a limit on those in one leaf of the tree, and Drain's limit on a node's branches.
- SPEC.md doesn't say whether a message may be any bytes. Here it's UTF-8 text, so a caller has to decode or escape anything else first. The demo stops at the first line that isn't.

## Rules that must always hold
1. I get my message back exactly, whitespace included, from the template and parameters that I was given, whatever the miner has done since.
2. The miner never holds more than my limits allow, however long the stream runs.
3. Every message is counted once: the counts of live clusters plus those of evicted ones equal the messages seen.
4. A message joins the closest cluster that the tree finds, and never one that's less similar than my threshold.
5. A word that I mark as variable never becomes part of a template's wording.
6. Within one miner, a cluster's id and a version name one template for good, so I only have to store it once.
7. Replaying a stream with the same settings gives the same results.

## Other rules
- Cluster ids and versions start at 1. An id is never reused, so a wording that returns after its cluster was evicted gets a new id and a new count.
- Whitespace is space, tab, line feed, carriage return and form feed. Any other space, such as a no-break one, is part of a word.
- Words are compared exactly, so case and punctuation matter.
- Empty and blank messages are counted, and share one cluster whose template has no words.
- If every position is left out of the similarity, as when all the words are marked, it's 1.
- The first unmarked word in a marked slot makes it a learned slot. That's a new version, though it prints the same.
