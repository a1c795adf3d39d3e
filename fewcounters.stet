// Counts how often every block of a program tree runs, with counters on only a few of them.

pub module

part src/tree
