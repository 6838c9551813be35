# Notes

## Open questions
- **Is the allowance one pool, or one for each node?** SPEC.md says both "share a tiny daily data
  allowance" and "a node's daily allowance". Each node has its own here, so to share a pool, split it.
- **Are there ever more than two nodes?** SPEC.md says "several nodes", but describes two ends of one
  link. There are two here, `remote` and `hq`, and both follow the same rules.
- **How many urgencies are there?** SPEC.md names urgent and routine, so there are those two.

## Rules that must always hold
1. My node never sends more than its allowance in a day, counting retries and acknowledgments, even
   if it crashes.
2. My urgent change goes first, and takes along exactly the earlier changes that it depends on.
3. A change never shows up at the other end before the changes that it depends on.
4. My change is dropped only when a queued one fully replaces it.
5. A stream of urgent changes can't take the share that's reserved for my old routine work.
6. Whatever is lost, repeated or interrupted, each change arrives whole and takes effect once, and
   when nothing is left to sync, both ends have the same records.
