# Notes

## Rules that must always hold
1. I get my message back exactly, whitespace included, from the template and parameters that I was given, whatever the miner has done since.
2. The miner never holds more than my limits allow, however long the stream runs.
3. Every message is counted once: the counts of live clusters plus those of evicted ones equal the messages seen.
4. A message joins the closest cluster that the tree finds and my kept words allow, and never one that's less similar than my threshold.
5. A word that I mark as variable never becomes part of a template's wording.
6. Within one miner, however often it's saved and loaded, a cluster's id and a version name one template for good, so I only have to store it once.
7. Replaying a stream with the same settings gives the same results, and the same save.
8. Saving and loading with the same settings, at any point in a stream of up to 10^18 messages, changes no later answer.
9. Whatever loads keeps all of a miner's rules, under the settings that I loaded it with. Anything else gives an error that says what's wrong, and never a panic or a hang.
10. A lookup agrees with what adding would do, and changes no later answer.
11. A kept word shows in the template that its message is given, at any threshold, unless I also mark it as variable.
12. Widening a template never costs it one of my kept words.
13. With no kept words, that setting changes no answer and slows none.
14. If I follow README.md after a crash, wherever it came, my store ends up with each evicted cluster once and none that's live. So the live counts plus those of the evicted clusters in my store equal the messages seen.
15. Whatever loads has room to count any stream that I could really give it.
16. A word that I both keep and mark as variable stays a slot, and groups as if I hadn't kept it.

## Other rules
- Cluster ids and versions start at 1. An id is never reused, so a wording that returns after its cluster was evicted gets a new id and a new count.
- Whitespace is space, tab, line feed, carriage return and form feed. Any other space, such as a no-break one, is part of a word.
- Words are compared exactly, so case and punctuation matter.
- Empty and blank messages are counted, and share one cluster whose template has no words.
- If every position is left out of the similarity, as when all the words are marked, it's 1.
- The first unmarked word in a marked slot makes it a learned slot. That's a new version, though it prints the same.
- Messages of one length that have only marked words share a cluster. With `has_digit`, "eth0:down err=5" and "12.40 2027-01-06" are counted together as `<*> <*>`.
- A wildcard takes in leading words that look fixed. With `has_digit`, once "7ELEVEN CARD PAYMENT 3.00" has come, "REFUND CARD PAYMENT 3.00" joins it, though they stay apart in the other order, or if "REFUND" is kept.
- Clusters are never merged. A marked slot and a learned one both print as `<*>`, so two live clusters can look alike, each with part of the count.
- `fill` only checks the number of values and the positions of the spacing. It accepts a damaged record that has an empty value, or words as its spacing.
- SPEC.md's "cluster limits" are a limit on all live clusters, a limit on those in one leaf of the tree, and Drain's limit on a node's branches.
- There's no limit on bytes. A message may be of any length, and a cluster keeps its fixed words, so a caller with untrusted input has to limit its length.
- A message is UTF-8 text, so a caller has to decode or escape anything else first. The demo stops at the first line that isn't.
- A load refuses an `is_variable` that marks a fixed word even if it would have evicted that cluster.
- Besides wrong counts, ids and words, a save is refused for a version that doesn't fit the cluster's count and learned slots, keys that don't fit its template, too many branches, or a next id that doesn't follow the live and evicted clusters.
- A save with more than 10^18 messages seen gets the error that it has no room to count, even if it breaks another rule or doesn't suit the settings. But one that can't be read, as when a number is too large for 64 bits, gets the error that it's cut short or isn't a save.
