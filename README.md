# fewcounters

A Stet package that counts how often every block of a program tree runs, with counters on only a few of them.
