molecule Walker(foot)
molecule Track(prev, next, dock)

# Each of 100 walkers stands at the start of its own track of four docks.
start 100 Walker(foot[1]), Track(dock[1], next[2]), Track(prev[2]) * 3 by next to prev

# A walker hops to the next dock at a rate of 1.
rule hop: Walker(foot[1]), Track(dock[1], next[2]), Track(prev[2], dock[.])
       -> Walker(foot[1]), Track(dock[.], next[2]), Track(prev[2], dock[1]) @ 1

shape at_start: Walker(foot[1]), Track(dock[1], prev[.])
shape arrived: Walker(foot[1]), Track(dock[1], next[.])
