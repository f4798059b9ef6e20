# Two-footed walkers whose free foot finds a nearby dock far faster than any other.

molecule Foot(hip, sole)
molecule Track(prev, next, dock)

# Each walker stands on one foot, at the start of its own track.
start 100 Foot(hip[1], sole[2]), Foot(hip[1]),
          Track(dock[2], next[3]), Track(prev[3]) * 19 by next to prev

# The next dock is three bonds from the free foot: the hip, the other sole and one link of track.
rule land: Foot(sole[.]), Track(dock[.]) -> Foot(sole[1]), Track(dock[1]) @ 1e-4 local 10 within 3

# With both feet down, either may lift.
rule lift: Foot(hip[1], sole[_]), Foot(hip[1], sole[_])
        -> Foot(hip[1], sole[.]), Foot(hip[1], sole[_]) @ 5

shape both_feet_down: Foot(hip[1], sole[_]), Foot(hip[1], sole[_])
shape at_start: Track(prev[.], dock[_])
shape two_along: Track(prev[.], next[1]), Track(prev[1], next[2]), Track(prev[2], dock[_])
