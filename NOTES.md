# Notes

## Open questions about the spec
None.

## Rules that must always hold
1. No set of k nodes, for k of two or more, holds more than 2k − 3 accepted bars.
2. A bar is only called redundant when it is, and it comes with the overbraced set responsible: k nodes, its two ends among them, that already hold 2k − 3 accepted bars.
3. The freedom count never depends on the order of the bars.
4. The clusters are the largest sets of nodes that hold their shape, and never depend on the order of the bars.
5. Each suggested bar removes one freedom, and together they make the framework rigid.
6. A redundant bar's overbraced set never changes, and asking for a set changes no later answer.
7. A list of bars gives the same framework as adding them one by one, or fails with the first bad bar's error.
8. Every call ends, and none panics. A caller's own `claim terminates` and `claim never panics` can be proved.
9. Locked sets and located nodes never depend on the bars' order, direction or repeats.
10. Each locked set lies within one cluster.
11. Adding a bar or an anchor never drops a node from those located.
12. Asking a question changes no later answer. In particular, anchors are joined only while nodes are being located.

## Other rules
- The suggested bars depend only on the number of nodes and the list of accepted bars.
- Each question about essential bars, locking or located nodes takes a few seconds at most on a field of 2,000 sensors with 10,000 distances between near neighbors, and up to 200 anchors.
- An anchor that isn't a node is an error even when there are fewer than three anchors.
- If the distance that a framework snaps at was given more than once, the bar that's named is its first copy.
