# Notes

## Open questions about the spec
- **Is a node without bars a cluster?** The spec doesn't say. Here it's a cluster of one, so that every node is in some cluster.
- **Does the freedom count include moving the whole shape?** Here it leaves out sliding and turning the whole, so a rigid framework has 0 and not 3.
- **Which overbraced set is "responsible"?** Many sets can hold a redundant bar. Here it's the smallest, which lies inside all the others.
- **How large do frameworks get?** The spec gives no size. As is usual for the pebble game, time can grow with the square of the nodes or more, which means seconds at 40,000. Far larger ones would need the clusters kept up to date as bars come, which is a redesign.
- **Do callers need `must not panic` or `must terminate`?** Stet refuses those lines in a program that calls this package, since it doesn't use a package's claims for them. Passing them would mean reshaping the search so that it's safe without the claims, and dropping its two `panic` checks.

## Rules that must always hold
1. No set of k nodes, for k of two or more, holds more than 2k − 3 accepted bars.
2. A bar is only called redundant when it is, and it comes with the overbraced set responsible: k nodes, its two ends among them, that already hold 2k − 3 accepted bars.
3. The freedom count never depends on the order of the bars.
4. The clusters are the largest sets of nodes that hold their shape, and never depend on the order of the bars.
5. Each suggested bar removes one freedom, and together they make the framework rigid.
6. A redundant bar's overbraced set never changes, and asking for a set changes no later answer.
7. A list of bars gives the same framework as adding them one by one, or fails with the first bad bar's error.
8. Every call ends, and none panics.

## Other rules
- The suggested bars depend only on the number of nodes and the list of accepted bars.
