// What the commands count for unusual rules and shapes.
import server/scenarios
import ../main { expect_output, expect_refusal }

test "a site with neither a state nor a bond is refused" with scenarios {
  source = """
    molecule W(foot, hand\{empty, loaded})
    start 1 W()
    rule load: W(foot, hand\{empty}) -> W(foot, hand\{loaded}) @ 1
    """

  message = "m.rules:3:18: foot needs a state or a bond, as in foot[.]"
  expect_refusal(source, "check m.rules", 1, message)
}

const rings_and_chain = """
  molecule T(prev, next)
  start 2 T(prev[1], next[1]) * 3 by next to prev
  start 1 T() * 5 by next to prev
  shape link: T(next[1]), T(prev[1])
  shape ring: T(prev[1], next[1]) * 3 by next to prev
  shape four: T() * 4 by next to prev
  """

test "a shape counts matches and not assemblies, in each of the usual 100 samples" with scenarios {
  var expected = "time,link,ring,four\n"
  for sample in 0..=100 { expected.add("{F64(sample) / 2.0},10,2,2\n") }
  expect_output(rings_and_chain, "run m.rules --until 50 --seed 1", expected)
}

const held_pair = """
  molecule A(x)
  molecule B(x)
  start 1 A(x[1]), B(x[1])
  rule free: A(x[_]), B(x[_]) -> A(x[.]), B(x[_]) @ 1
  shape free_a: A(x[.])
  shape free_b: B(x[.])
  """

test "a rule may free a [_] that it keeps, from its other end" with scenarios {
  expected = """
    time,free_a,free_b
    0,0,0
    100,1,1

    """

  expect_output(held_pair, "run m.rules --until 100 --samples 1 --seed 1", expected)
}

// Rows and columns of tiles, and a rule that joins the first tile of one to that of the other.
fn crossing_chains(length: Int) -> Text {
  (row, column) = ("Tile(w[1]) * {length - 1} by e to w", "Tile(n[2]) * {length - 1} by s to n")
  """
    molecule Tile(w, e, n, s, dock)
    start 100 Tile() * {length} by e to w
    start 100 Tile() * {length} by s to n
    rule cross: Tile(dock[.], e[1]), {row}, Tile(dock[.], s[2]), {column}
            <-> Tile(dock[3], e[1]), {row}, Tile(dock[3], s[2]), {column} @ 0.01, 1
    shape crossed: Tile(dock[1]), Tile(dock[1])
    """
}

test "rows of seven tiles join columns of seven in good time" with scenarios {
  expected = "time,crossed\n0,0\n25,46\n50,37\n75,38\n100,37\n"
  expect_output(crossing_chains(7), "run m.rules --until 100 --samples 4 --seed 1", expected)
}

test "rows and columns of eight are counted in good time, in a sheet too" with scenarios {
  sheet = List.filled_by(81, at => {
    var sites = List<Text>()
    if at % 9 > 0 { sites.push("w[{100 + at - 1}]") }
    if at % 9 < 8 { sites.push("e[{100 + at}]") }
    if at / 9 > 0 { sites.push("n[{200 + at - 9}]") }
    if at / 9 < 8 { sites.push("s[{200 + at}]") }
    "Tile({sites.join(", ")})"
  })

  expected = """
    rule           symmetry  matches  rate  activity
    cross                 1    13668  0.01    136.68
    cross.reverse         1        0     1         0

    """

  expect_output("{crossing_chains(8)} start 1 {sheet.join(", ")}", "check m.rules", expected)
}
