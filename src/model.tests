import ./samples { mixture_of }
import ./simulation { Simulation }

const molecules = `molecule A(x, y, s{u, p}) molecule B(x, y, s{u, p})`
const docking = "rule dock: A(x[.]), B(x[.]) <-> A(x[1]), B(x[1]) @ 1e-3, 2.5"

fn model_of(statements: Str) -> Model { parse("{molecules}\n{statements}") }

fn error_in(statements: Str) -> Text {
  _ = model_of(statements) catch e { return "{e.line}:{e.column}: {e.message}" }
  "accepted"
}

test "molecules start in the order that they're listed" {
  model = model_of("start 2 A(x[1]), B(y[1])  # a comment\nstart 0 B()\n" + `start 1 A(s{p})`)
  expect model.starting_mixture() == mixture_of(`A(x[1]), B(y[1]), A(x[2]), B(y[2]), A(s{p})`)
}

test "a reversible rule is two rules" {
  rules = model_of(docking).rules
  expect rules.map(rule => (rule.name, F64(rule.rate))) == [("dock", 0.001), ("dock.reverse", 2.5)]
  expect rules[1].left == samples.pattern_of("A(x[1]), B(x[1])")
}

const touching = "rule r: A(), B() <-> A(), B() @"

test "each direction has its own local rate and limit" {
  rules = model_of("{touching} 1e-4 local 10 within 4, 5 local 0").rules
  expect rules.map(rule => (rule.name, F64(rule.rate), rule.pairing?.locality)) == [
    ("r", 1e-4, Locality { sort: :plain, max_bonds: 4 }),
    ("r.local", 10.0, Locality { sort: :local, max_bonds: 4 }),
    ("r.reverse", 5.0, Locality { sort: :plain, max_bonds: any_length }),
    ("r.reverse.local", 0.0, Locality { sort: :local, max_bonds: any_length }),
  ]
}

test "a limit may be as large as you like" {
  rules = model_of("{touching} 1 local 2 within {"9".repeat(30)}, 1").rules
  expect rules[0].pairing?.locality.max_bonds == any_length
}

test "a mistake in a local rate is pointed out" {
  expect error_in("{touching} 1 local {each("-1", "nan", "within 2", "")}, 1")
    == "2:41: expected a rate of 0 or more, such as 2.5 or 1e-3"
  expect error_in("{touching} local 1, 1")
    == "2:33: expected a rate of 0 or more, such as 2.5 or 1e-3"
  expect error_in("{touching} 1, 1 within 2") == "2:38: expected molecule, start, rule, shape or at"
  expect error_in("{touching} 1, 1 local 2 local 3")
    == "2:46: expected molecule, start, rule, shape or at"
}

test "a bad limit is refused" {
  limit = each("0", "-1", "1.5", "2.0", "1e3", "2x", "", "-{"9".repeat(30)}")
  expect error_in("{touching} 1 local 2 within {limit}, 1")
    == "2:50: expected a whole number of bonds, 1 or more"
}

test "a local rate needs two pieces, and a [_] doesn't join them" {
  left = each("A()", "A(x[1]), B(x[1])", "A(), A(), B()")
  expect error_in("rule r: {left} -> {left} @ 1 local 2")
    == "2:6: in rule r, a local rate needs a left side of exactly two pieces"
  expect error_in("rule r: A(x[_]), B(x[_]) -> A(x[.]), B(x[.]) @ 1 local 2") == "accepted"
}

test "local and within are still names" {
  model = parse(
    `molecule local(within{local, within}) start 2 local() shape within: local() `
      + `rule local: local(within{local}), local() -> local(within{within}), local() @ 1 local 2 `
      + "rule within: local() -> local() @ 1"
  )

  expect model.rules.map(rule => rule.name) == ["local", "local.local", "within"]
}

test "timed statements are kept as they're written, and may fire a reverse" {
  model =
    model_of("{docking} rule r: A() -> A() @ 1 at 2.5e1 fire r at\n0 # now\nfire dock.reverse")
  expect model.timed == [Timed { time: 25.0, rule: 2 }, Timed { time: 0.0, rule: 1 }]
}

test "a time is written as a rate is" {
  number = each("0", "-0", "+3", "0.5", "1E-3", "1e308", "1e-999")
  model = model_of("rule r: A() -> A() @ {number} at {number} fire r")
  expect model.timed[0].time.bits() == model.rules[0].rate.abs().bits()
}

test "a bad time is refused" {
  expect error_in("{docking}\nat {each("-1", "1e999", "nan", "inf", "2x")} fire dock.reverse")
    == "3:4: expected a time of 0 or more, such as 2.5 or 1e3"
  expect error_in("{docking}\nat fire dock.reverse")
    == "3:4: expected a time of 0 or more, such as 2.5 or 1e3"
}

test "a timed statement needs the word fire, and a rule that came before it" {
  expect error_in("{docking}\nat 1 dock.reverse") == "3:6: expected 'fire'"
  expect error_in("{docking}\nat 1 firedock.reverse") == "3:6: expected 'fire'"
  expect error_in("at 1 fire") == "2:10: expected the name of a rule"
  expect error_in("at 1 fire r rule r: A() -> A() @ 1") == "2:11: no rule named r has been declared"
  expect error_in("rule r: A() -> A() @ 1\nat 1 fire r.reverse")
    == "3:11: no rule named r.reverse has been declared"
}

test "a timed statement's rule needs one piece, and a [_] doesn't join two" {
  name = each("dock", "r", "r.local", "r.reverse.local", "held")
  held = "rule held: A(x[_]), B(x[_]) -> A(x[.]), B(x[.]) @ 1"
  expect error_in("{docking} {touching} 1 local 2, 3 local 4 {held}\nat 1 fire {name}")
    == "3:11: to fire at a set time, rule {name} needs a left side of one piece"
}

test "at and fire are still names" {
  model = parse(
    `molecule at(fire{at, fire}) start 1 at() shape at: at() shape fire: at() `
      + "rule at: at() -> at() @ 0 rule fire: at() -> at() @ 0 at 1 fire at at 2 fire fire"
  )

  expect model.timed == [Timed { time: 1.0, rule: 0 }, Timed { time: 2.0, rule: 1 }]
}

test "a bad number is refused" {
  expect error_in("rule r: A() -> A() @ {each("-1", "1e999", "nan", "inf", "2x", "")}")
    == "2:22: expected a rate of 0 or more, such as 2.5 or 1e-3"
  expect error_in("start {each("-1", "1.5", "99999999999999999999")} A()")
    == "2:7: expected a number of copies, such as 100"
}

test "a mistake in a statement is pointed out" {
  expect error_in("rules") == "2:1: expected molecule, start, rule, shape or at"
  expect error_in("{docking}\n{docking}") == "3:6: there's already a rule named dock"
  expect error_in("rule r: A() <-> A() @ 1") == "2:24: expected ',' and the reverse rule's rate"
  expect error_in("rule r: A(x[_]) <-> A(x[.]) @ 1, 1")
    == "2:6: in rule r.reverse, [_] can only be on the right if it's on the left too"
  expect error_in("shape s: A(), B()") == "2:7: the molecules of shape s aren't all joined by bonds"
  expect error_in("shape time: A()") == "2:7: time is the first column's name"
}

test "a damaged model is run or refused, without a panic" (position: u16, new_byte: Ascii?) {
  var source = concat([
    "{molecules} start 2 A(x[1]), B(y[1]) * 2 by x to y {docking} shape s: A(x[_])",
    " at 0.1 fire dock.reverse",
  ])

  at = Int(position) % source.size
  if new_byte is some(byte) { source[at] = byte } else { source.truncate(at) }
  model = parse(source.utf8_lossy()) catch _ { return }
  var run = Simulation(model, seed: 1)
  for _ in 0..5 { _ = run.fire_by(F64.infinity()) }
}

test "a starting bond needs a partner" {
  expect error_in("start 1 A(x[_])") == "2:9: a starting bond needs a number, and can't be [_]"
}

test "a model from a Windows editor reads the same" {
  expect parse("\u{feff}{molecules}\r\nstart 1 A()\r\n").starting_mixture() == mixture_of("A()")
}

test "a comment ends at a lone carriage return" {
  expect parse("{molecules}\r# Docking\r{docking}\r").rules.size == 2
}

table LineBreak | text: Str {
  lf            | "\n"
  cr_lf         | "\r\n"
  cr            | "\r"
}

type LineEnd { has_comment: Bool, line_break: LineBreak }

test "comments and line breaks change neither a model nor a mistake's line" (ends: [LineEnd; 5]) {
  lines: [Str; 5] = [
    "start 2 A()", "rule r: A(x[_])", "-> A(x[.]) @ 1", "shape s: B()", "start 1 B()",
  ]
  var source = ""
  for at, end in ends {
    source.add(lines[at])
    if end.has_comment { source.add("# start 9 B()") }
    source.add(end.line_break.text)
  }

  (found, plain) = (model_of(source), model_of(lines.join(" ")))
  expect found.starts == plain.starts and found.shapes == plain.shapes
  expect found.rules.map(rule => rule.left) == plain.rules.map(rule => rule.left)
  expect error_in(source + " typo") == "7:2: expected molecule, start, rule, shape or at"
}
