# Two-footed walkers that go foot over foot along their tracks, and spend fuel on each step.

molecule Foot(hip, sole)
molecule Track(prev, next, dock)
molecule Fuel(charge{fresh, spent})

# Each walker stands on one foot, at the start of its own track.
start 100 Foot(hip[1], sole[2]), Foot(hip[1]),
          Track(dock[2], next[3]), Track(prev[3]) * 4 by next to prev
start 1000 Fuel()

# The free foot lands one dock ahead, and may slip off again.
rule land:
      Foot(hip[1], sole[2]), Foot(hip[1], sole[.]), Track(dock[2], next[3]), Track(prev[3], dock[.])
  <-> Foot(hip[1], sole[2]), Foot(hip[1], sole[4]), Track(dock[2], next[3]), Track(prev[3], dock[4])
  @ 10, 5

# While the dock ahead is taken, fuel lifts the back foot.
rule lift:
     Foot(sole[1]), Track(dock[1], next[2]), Track(prev[2], dock[_]), Fuel(charge{fresh})
  -> Foot(sole[.]), Track(dock[.], next[2]), Track(prev[2], dock[_]), Fuel(charge{spent})
  @ 0.002

shape at_start: Track(prev[.], dock[_])
shape both_feet_down: Foot(hip[1], sole[_]), Foot(hip[1], sole[_])
shape arrived: Foot(sole[1]), Track(dock[1], next[.])
shape fuel: Fuel(charge{fresh})
