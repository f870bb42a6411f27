# Notes

## Open questions
- SPEC.md speaks of "cluster limits" without naming them. They are taken to be a limit on all live clusters, a limit on those in one leaf of the tree, and Drain's limit on a node's branches.
- SPEC.md doesn't say whether a message may be any bytes. Here it's UTF-8 text, so a caller has to decode or escape anything else first.

## Rules that must always hold
1. I get my message back exactly, whitespace included, from the template and parameters that I was given, whatever the miner has done since.
2. The miner never holds more than my limits allow, however long the stream runs.
3. Every message is counted once: the counts of live clusters plus those of evicted ones equal the messages seen.
4. A message joins the closest cluster that the tree finds, and never one that's less similar than my threshold.
5. A word that I mark as variable never becomes part of a template's wording.
6. A cluster's id and a version name one template for good, so I only have to store it once.
7. Replaying a stream with the same settings gives the same results.
