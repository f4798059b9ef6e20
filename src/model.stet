// Reads a model: its molecules, what there is at the start, its rules and the shapes to count.
import scan { Scanner }
import ./kinds { Kind }
import ./locality { Locality, any_length }
import ./mixture { Mixture }
import ./notation { name_bytes, read_amount, read_count, read_new_name, read_number, read_pattern }
import ./pattern { Pattern }
import ./pieces { Piece }
import ./rule { Rate, Rule }
import ./schedule { Timed }

const byte_order_mark = "\u{feff}"

pub data Start { copies: Size, contents: Pattern }
pub data Shape { name: Text, piece: Piece }

pub data Model {
  kinds: List<Kind> = [],
  starts: List<Start> = [],
  rules: List<Rule> = [],
  timed: List<Timed> = [],  // In the order that they were written.
  shapes: List<Shape> = [],
}

pub fn parse(source: Str) -> Model {
  claim if succeeds {
    every shape in result.shapes { pieces.is_connected(shape.piece.form) }
  }

  // The scanner only ends a line or a comment at an LF.
  text = source.trim_prefix(byte_order_mark).replace("\r\n", "\n").replace("\r", "\n")
  var model = Model {}, input = notation.scanner(text)
  while input.skip_to_token() is not none {
    offset = input.offset()
    match input.eat_while(name_bytes) {
      "molecule" => model.kinds.push(notation.read_kind(edit input, model.kinds))
      "start" => model.read_start(edit input)
      "rule" => model.read_rule(edit input)
      "shape" => model.read_shape(edit input)
      "at" => model.read_timed(edit input)
      else => fail input.error_at(offset, "expected molecule, start, rule, shape or at")
    }
  }

  model
}

fn Model.read_start(edit self, edit input: Scanner) {
  copies = read_count(edit input)
  _ = input.skip_to_token()
  offset = input.offset()
  contents = read_pattern(edit input, @kinds)
  if contents.parts.any(part => part.tests.any(test => test.link == :bound)) {
    fail input.error_at(offset, "a starting bond needs a number, and can't be [_]")
  }

  @starts.push(Start { copies, contents })
}

fn read_rate(edit input: Scanner) -> Rate { read_amount(edit input, "rate", "2.5 or 1e-3") }

fn Model.read_rule(edit self, edit input: Scanner) {
  name = read_new_name(edit input, "rule", @rules.map(known => known.name))
  input.expect_token(":")
  left = read_pattern(edit input, @kinds)
  is_reversible = input.eat_token("<->")
  if not is_reversible { input.expect_token("->") }
  right = read_pattern(edit input, @kinds)
  input.expect_token("@")
  @read_direction(edit input, name, left, right)

  if is_reversible {
    if not input.eat_token(",") { fail input.error("expected ',' and the reverse rule's rate") }
    @read_direction(edit input, notation.Word { ..name, text: "{name.text}.reverse" }, right, left)
  }
}

fn read_max_bonds(edit input: Scanner) -> Int {
  if not input.eat_keyword("within", name_bytes) { return any_length }

  word = read_number(edit input)
  match word.text.to_int() {
    some(bonds) if bonds >= 1 => bonds
    // A number that's too large for an Int rules out no path.
    none if not word.text.is_empty() and word.text.bytes.all(byte => byte.is_digit()) => any_length
    else => fail input.error_at(word.offset, "expected a whole number of bonds, 1 or more")
  }
}

// Reads a rate, and adds the rule that goes from `left` to `right` at that rate. If a local rate
// follows, that rule has the plain matches, and a second one has the local matches.
fn Model.read_direction(
  edit self,
  edit input: Scanner,
  name: notation.Word,
  left: Pattern,
  right: Pattern,
) {
  rate = read_rate(edit input)
  var added: List<(Text, Rate, Locality?)> = [(name.text, rate, none)]
  if input.eat_keyword("local", name_bytes) {
    local_rate = read_rate(edit input)
    max_bonds = read_max_bonds(edit input)
    added = [
      (name.text, rate, Locality { sort: :plain, max_bonds }),
      ("{name.text}.local", local_rate, Locality { sort: :local, max_bonds }),
    ]
  }

  for (rule_name, rule_rate, locality) in added {
    @rules.push(Rule(rule_name, left, right, rule_rate, locality) catch e {
      fail input.error_at(name.offset, "in rule {name.text}, {e.message}")
    })
  }
}

// Reads what follows the first word of `at 10 fire add`.
fn Model.read_timed(edit self, edit input: Scanner) {
  time = read_amount(edit input, "time", "2.5 or 1e3")
  notation.expect_keyword(edit input, "fire")
  name = notation.read_rule_name(edit input)
  rule = @rules.find_where(known => known.name == name.text)
    else fail input.error_at(name.offset, "no rule named {name.text} has been declared")

  if not pieces.is_one_piece(@rules[rule].left) {
    fail input.error_at(
      name.offset,
      "to fire at a set time, rule {name.text} needs a left side of one piece",
    )
  }

  @timed.push(Timed { time, rule })
}

fn only_piece(whole: Pattern) -> Piece? {
  require whole.is_well_formed()
  claim if result is some(piece) { pieces.is_connected(piece.form) }

  [piece] = pieces.split(whole) else return none
  piece
}

fn Model.read_shape(edit self, edit input: Scanner) {
  name = read_new_name(edit input, "shape", @shapes.map(known => known.name))
  if name.text == "time" {
    fail input.error_at(name.offset, "time is the first column's name")
  }

  input.expect_token(":")
  piece = only_piece(read_pattern(edit input, @kinds)) else fail input.error_at(
    name.offset,
    "the molecules of shape {name.text} aren't all joined by bonds",
  )

  @shapes.push(Shape { name: name.text, piece })
}

pub fn Model.starting_mixture(self) -> Mixture {
  var mixture = Mixture()
  for start in @starts {
    for _ in 0..start.copies { start.contents.add_to(edit mixture, @kinds) }
  }

  mixture
}
