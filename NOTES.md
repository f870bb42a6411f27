# Notes

## Open questions
- SPEC.md speaks of "cluster limits" without naming them. They are taken to be a limit on all live clusters, a limit on those in one leaf of the tree, and Drain's limit on a node's branches.
- SPEC.md doesn't say whether a message may be any bytes. Here it's UTF-8 text, so a caller has to decode or escape anything else first.

## Rules that must always hold
1. I get my message back exactly, whitespace included, from the template and parameters that I was given, whatever the miner has done since.
2. The miner never holds more than my limits allow, however long the stream runs.
3. Every message is counted once: the counts of live clusters plus those of evicted ones equal the messages seen.
4. A message joins the closest cluster that the tree finds, and never one that's less similar than my threshold.
5. A word that I mark as variable never becomes part of a template's wording.
6. A cluster's id and a version name one template for good, so I only have to store it once.
7. Replaying a stream with the same settings gives the same results.

## Other rules
- Cluster ids and versions start at 1. An id is never reused, so a wording that returns after its cluster was evicted gets a new id and a new count.
- Whitespace is space, tab, line feed, carriage return and form feed. Any other space, such as a no-break one, is part of a word.
- Words are compared exactly, so case and punctuation matter.
- Empty and blank messages are counted, and share one cluster whose template has no words.
- If every position is left out of the similarity, as when all the words are marked, it's 1.
- The first unmarked word in a marked slot makes it a learned slot. That's a new version, though it prints the same.
- `fill` can't tell a template's own parameters from others of the same shape.
- The limits count clusters and not bytes. A message may be of any length, and a cluster keeps its fixed words.
