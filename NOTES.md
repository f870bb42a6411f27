# Notes

## Rules that must always hold
1. I get my message back exactly, whitespace included, from the template and parameters that I was given, whatever the miner has done since.
2. The miner never holds more than my limits allow, however long the stream runs.
3. Every message is counted once: the counts of live clusters plus those of evicted ones equal the messages seen. That holds of my store too, which has each evicted cluster once and none that's live, if I follow README.md after a crash, wherever it came.
4. A message joins the closest cluster that the tree finds and my kept words allow, and never one that's less similar than my threshold.
5. A word that I mark as variable never becomes part of a template's wording.
6. A kept word shows in the template that its message is given, at any threshold, and widening never costs a template one. But if I also mark it as variable, it stays a slot, and groups as if I hadn't kept it.
7. Within one miner, however often it's saved and loaded, a cluster's id and a version name one template for good, so I only have to store it once.
8. Replaying a stream with the same settings gives the same results, and the same save.
9. Saving and loading with the same settings, at any point in a stream of up to 10^18 messages, changes no later answer.
10. Whatever loads keeps all of a miner's rules, under the settings that I loaded it with, and has room to count any stream that I could really give it. Anything else gives an error that says what's wrong, and never a panic or a hang.
11. A lookup agrees with what adding would do, and changes no later answer.

## Other rules
- A cluster's versions start at 1. An id is never reused, so a wording that returns after its cluster was evicted gets a new id and a new count.
- Whitespace is space, tab, line feed, carriage return and form feed. Any other space, such as a vertical tab or a no-break space, is part of a word.
- Words are compared exactly, so case and punctuation matter.
- Empty and blank messages are counted, and share one cluster whose template has no words.
- If every position is left out of the similarity, it's 1, so messages of one length that have only marked words share a cluster. With `has_digit`, "eth0:down err=5" and "12.40 2027-01-06" are counted together as `<*> <*>`.
- The first unmarked word in a marked slot makes it a learned slot. That's a new version, though it prints the same.
- A wildcard takes in leading words that look fixed. With `has_digit`, once "7ELEVEN CARD PAYMENT 3.00" has come, "REFUND CARD PAYMENT 3.00" joins it, though they stay apart in the other order, or if "REFUND" is kept.
- A new cluster doesn't get a branch that its own eviction frees.
- Clusters are never merged. A marked slot and a learned one both print as `<*>`, so two live clusters can look alike, each with part of the count.
- A message is UTF-8 text, so a caller has to decode or escape anything else first. The demo stops at the first line that isn't.
- A load refuses an `is_variable` that marks a fixed word even if it would have evicted that cluster.
- Besides wrong counts, ids and words, a save is refused for a version that doesn't fit the cluster's count and learned slots, keys that don't fit its template, too many branches, or a next id that doesn't follow the live and evicted clusters.
- A save with several faults gets the error for the first of these: it can't be read, as when a number is too large for 64 bits; it has no room to count; its ids, counts or clusters break a rule; it doesn't suit `leading_words`, `max_branches` or `is_variable`, in that order; it has too many branches.
