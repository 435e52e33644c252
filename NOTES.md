# Notes

## Open questions about the spec
- **When the candidates can't make the framework rigid, should the suggestions stop short?** The ticket says to return the chosen candidates, and to fail only for a bad pair. It doesn't name rule 5, by which the suggestions together make the framework rigid, and in each of its cases the candidates are enough. So rule 5 is kept: the chosen candidates are followed by the ordinary suggestions for the freedom that's left, and those may be out of range. To return the candidates alone, limit the second half of rule 5 to calls without a list.

## Rules that must always hold
1. No set of k nodes, for k of two or more, holds more than 2k − 3 accepted bars.
2. A bar is only called redundant when it is, and it comes with the overbraced set responsible: k nodes, its two ends among them, that already hold 2k − 3 accepted bars.
3. The freedom count never depends on the order of the bars.
4. The clusters are the largest sets of nodes that hold their shape, and never depend on the order of the bars.
5. Each suggested bar removes one freedom, and together they make the framework rigid, with or without a list of candidates.
6. A redundant bar's overbraced set never changes, and asking for a set changes no later answer.
7. A list of bars gives the same framework as adding them one by one, or fails with the first bad bar's error.
8. Every call ends, and none panics. A caller's own `claim terminates` and `claim never panics` can be proved.
9. Locked sets and located nodes never depend on the bars' order, direction or repeats.
10. Each locked set lies within one cluster.
11. Adding a bar or an anchor never drops a node from those located.
12. Asking a question changes no later answer. In particular, anchors are joined only while nodes are being located, and candidates only while suggestions are being chosen.
13. A candidate is never passed over in favor of a later one that does the same job, or of a pair that isn't a candidate.

## Other rules
- The suggested bars depend only on the number of nodes, the list of accepted bars and any candidates. An empty list of candidates gives the same suggestions as no list.
- Suggesting from candidates takes a second at most on a field of 2,000 sensors with 4,000 distances and 10,000 candidates.
- Each question about essential bars, locking or located nodes takes a few seconds at most on a field of 2,000 sensors with 10,000 distances between near neighbors, and up to 200 anchors.
- An anchor that isn't a node is an error even when there are fewer than three anchors.
- If the distance that a framework snaps at was given more than once, the bar that's named is its first copy.
