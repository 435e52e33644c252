# Notes

## Rules that must always hold
1. No set of k nodes, for k of two or more, holds more than 2k − 3 accepted bars.
2. A bar is only called redundant when it is, and it comes with the overbraced set responsible: k nodes, its two ends among them, that already hold 2k − 3 accepted bars. That set never changes.
3. A list of bars gives the same framework as adding them one by one, or fails with the first bad bar's error.
4. The freedom, clusters, locked sets and located nodes never depend on the bars' order, direction or repeats.
5. The clusters are the largest sets of nodes that hold their shape, and each locked set lies within one of them.
6. Each suggested bar removes one freedom, and together they make the framework rigid, with or without a list of candidates.
7. A candidate is never passed over in favor of a later one that does the same job, or of a pair that isn't a candidate.
8. Adding a bar or an anchor never drops a node from those located.
9. Asking a question changes no later answer, even if it's for an overbraced set, or names anchors or candidates.
10. Every call ends, and none panics. A caller's own `claim terminates` and `claim never panics` can be proved.
11. Repeating a distance adds only a small, fixed amount of work, except that `add_bar` may search when it's given a copy of a distance that wasn't accepted.

## Other rules
- The suggested bars depend only on the number of nodes, the list of accepted bars and any candidates.
- An anchor that isn't a node is an error even when there are fewer than three anchors.
- If the distance that a framework snaps at was given more than once, the bar that's named is its first copy.
- Calls stay within these times:

  | Framework | Call | At most |
  |-|-|-|
  | A field of 2,000 sensors with 4,000 distances | Suggesting from 10,000 candidates | A second |
  | A field of 2,000 sensors with 10,000 distances between near neighbors | Each question about essential bars, locking or located nodes, with up to 200 anchors | A few seconds |
  | A corridor whose layout repeats, whatever the numbering, order, direction or repeats | Each question | Two seconds for 2,000 sensors, and half a minute for 10,000 |
  | A full table of 2,000 nodes, with or without repeats | Building, and each question | About a second |
