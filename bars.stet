// The bars that a framework is made of.

// A fixed distance between two nodes, which are numbered from 0. It has no direction.
pub data Bar { a: Int, b: Int }
