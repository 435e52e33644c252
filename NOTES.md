# Notes

## Open questions about the spec
- **May `add_bar` still search when it's given a copy of a redundant bar?** The ticket says that a repeat adds a fixed amount of work. But by rule 2 the call returns the overbraced set, which may have every node, and keeping each set would take more than linear memory. So rule 2 is kept, and rule 14 has that one exception.

## Rules that must always hold
1. No set of k nodes, for k of two or more, holds more than 2k − 3 accepted bars.
2. A bar is only called redundant when it is, and it comes with the overbraced set responsible: k nodes, its two ends among them, that already hold 2k − 3 accepted bars.
3. The freedom count never depends on the order of the bars.
4. The clusters are the largest sets of nodes that hold their shape, and never depend on the order of the bars.
5. Each suggested bar removes one freedom, and together they make the framework rigid, with or without a list of candidates.
6. A redundant bar's overbraced set never changes, and asking for a set changes no later answer.
7. A list of bars gives the same framework as adding them one by one, or fails with the first bad bar's error.
8. Every call ends, and none panics. A caller's own `claim terminates` and `claim never panics` can be proved.
9. Locked sets and located nodes never depend on the bars' order, direction or repeats.
10. Each locked set lies within one cluster.
11. Adding a bar or an anchor never drops a node from those located.
12. Asking a question changes no later answer. In particular, anchors are joined only while nodes are being located, and candidates only while suggestions are being chosen.
13. A candidate is never passed over in favor of a later one that does the same job, or of a pair that isn't a candidate.
14. Repeating a distance adds only a small, fixed amount of work, except where `add_bar` has to return the overbraced set of a distance that wasn't accepted.

## Other rules
- The suggested bars depend only on the number of nodes, the list of accepted bars and any candidates. An empty list of candidates gives the same suggestions as no list.
- Suggesting from candidates takes a second at most on a field of 2,000 sensors with 4,000 distances and 10,000 candidates.
- Each question about essential bars, locking or located nodes takes a few seconds at most on a field of 2,000 sensors with 10,000 distances between near neighbors, and up to 200 anchors.
- On a corridor whose layout repeats, each question takes two seconds at most for 2,000 sensors, and half a minute at most for 10,000, whatever the numbering, order, direction or repeats.
- On a full table of 2,000 nodes, with or without repeats, building and each question take about a second at most.
- An anchor that isn't a node is an error even when there are fewer than three anchors.
- If the distance that a framework snaps at was given more than once, the bar that's named is its first copy.
