import ./samples { pattern_of, sample_kinds }

fn pattern_error(source: Str) -> Text {
  _ = pattern_of(source) catch e { return "{e.column}: {e.message}" }
  "accepted"
}

fn kind_error(source: Str) -> Text {
  var input = scanner(source)
  _ = read_kind(edit input, sample_kinds()) catch e { return "{e.column}: {e.message}" }
  "accepted"
}

test "a declaration lists sites and their states" {
  expect sample_kinds()[0].sites.map(site => site.name) == ["x", "y", "s"]
  expect sample_kinds()[0].sites[2].states == ["u", "p"]
}

test "a pattern has its tests in order, and each bond at both ends" {
  [a, b] = pattern_of(`A(s{p}[7], x[.]), B(y[7], x[_])`).parts else panic("two parts")
  expect a.tests == [
    Test { site: 0, link: :free },
    Test { site: 2, state: 1, link: :to(Place { molecule: 1, site: 1 }) },
  ]

  expect b.tests
    == [Test { site: 0, link: :bound }, Test { site: 1, link: :to(Place { molecule: 0, site: 2 }) }]
  expect pattern_of(`A(s[.]{p})`) == pattern_of(`A(s{p}[.])`)
}

test "a mistake in a declaration is pointed out" {
  expect kind_error("A()") == "1: there's already a molecule named A"
  expect kind_error("C(x, x)") == "6: there's already a site named x"
  expect kind_error(`C(x{u, u})`) == "8: there's already a state named u"
  expect kind_error("C(x y)") == "5: expected ',' or ')'"
  expect kind_error("C(3)") == "3: expected the name of a site"
}

test "a mistake in a pattern is pointed out" {
  expect pattern_error("C()") == "1: the model has no molecule named C"
  expect pattern_error("A(z[.])") == "3: A has no site named z"
  expect pattern_error(`A(x{u})`) == "5: x has no state named u"
  expect pattern_error("A(x)") == "4: x needs a state or a bond, as in x[.]"
  expect pattern_error("A(x[])") == "5: expected '.', '_' or the number of a bond"
  expect pattern_error("A(),") == "5: expected the name of a molecule"
}

test "a site can't be given two bonds, and a bond has two ends" {
  expect pattern_error("A(x[1][2])") == "7: expected ',' or ')'"
  expect pattern_error("A(x[1], x[1])") == "10: x is named twice"
  expect pattern_error("A(x[1])") == "5: bond 1 needs 2 ends, but has 1"
  expect pattern_error("A(x[1], y[1]), B(x[1])") == "5: bond 1 needs 2 ends, but has 3"
}

test "a chain repeats a molecule, and keeps its outer bonds at its ends" {
  expect pattern_of(`B(x[1]), A(y[1], x[.], s{p}) * 3 by x to y`)
    == pattern_of(`B(x[1]), A(y[1], x[2], s{p}), A(y[2], x[3], s{p}), A(y[3], x[.], s{p})`)
  expect pattern_of("A(x[1], y[1]) * 2 by x to y") == pattern_of("A(y[1], x[2]), A(y[2], x[1])")
  expect pattern_of("A() * 1 by x to y") == pattern_of("A()")
}

test "a mistake in a chain is pointed out" {
  expect pattern_error("A() * 0 by x to y") == "8: a chain needs at least one molecule"
  expect pattern_error("A() * 2 x to y") == "9: expected 'by'"
  expect pattern_error("A() * 2 by x to x") == "18: a chain is joined by two different sites"
  expect pattern_error("A(s[1]) * 2 by x to y, B(s[1])")
    == "5: a chain can only have numbered bonds at its two ends"
}
