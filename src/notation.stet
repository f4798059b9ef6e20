// Reads the notation for kinds of molecule and for patterns.
import scan { Scanner }
import ./amount { Amount }
import ./kinds { Kind, SiteKind }
import ./mixture { Place }
import ./pattern { Link, Part, Pattern, Test }

pub const name_bytes = ascii_set_where(c => c is 'a'..='z' | 'A'..='Z' | '0'..='9' | '_')
const rule_name_bytes = ascii_set_where(c => name_bytes.has(c) or c == '.')
const number_bytes = ascii_set_where(c => name_bytes.has(c) or c is '.' | '+' | '-')

// A word, and where it starts in the source.
pub data Word { text: Text, offset: Size }

// One of the two places where a bond's number is written.
type BondEnd { label: Word, place: Place }

pub fn scanner(source: Str) -> Scanner { scan.new(source, scan.Comments { line: "#" }) }

// The word is empty if none of these bytes comes next.
fn read_word(edit input: Scanner, bytes: AsciiSet) -> Word {
  _ = input.skip_to_token()
  offset = input.offset()
  Word { text: input.eat_while(bytes), offset }
}

// This takes letters too, so that `10x` is one bad number and not the number 10.
pub fn read_number(edit input: Scanner) -> Word { read_word(edit input, number_bytes) }

pub fn read_count(edit input: Scanner) -> Size {
  word = read_number(edit input)
  if word.text.to_int() is some(number) and Size.of(number) is some(count) { return count }
  fail input.error_at(word.offset, "expected a number of copies, such as 100")
}

pub fn read_amount(edit input: Scanner, noun: Str, examples: Str) -> Amount {
  word = read_number(edit input)
  if word.text.to_float() is some(number) and Amount.of(number) is some(given) {
    return amount.without_minus_zero(given)
  }

  fail input.error_at(word.offset, "expected a {noun} of 0 or more, such as {examples}")
}

fn read_name(edit input: Scanner, noun: Str, bytes: AsciiSet = name_bytes) -> Word {
  name = read_word(edit input, bytes)
  if not (name.text.get(0) is some(first) and first.is_letter()) {
    fail input.error_at(name.offset, "expected the name of a {noun}")
  }

  name
}

// Reads a name such as `dock` or `dock.reverse`.
pub fn read_rule_name(edit input: Scanner) -> Word {
  read_name(edit input, "rule", rule_name_bytes)
}

pub fn read_new_name(edit input: Scanner, noun: Str, taken: [Text]) -> Word {
  name = read_name(edit input, noun)
  if taken.has(name.text) {
    fail input.error_at(name.offset, "there's already a {noun} named {name.text}")
  }

  name
}

// Returns the name's position among those that `owner` has.
fn read_known_name(edit input: Scanner, noun: Str, owner: Str, known: [Text]) -> Size {
  name = read_name(edit input, noun)
  known.find(name.text)
    else fail input.error_at(name.offset, "{owner} has no {noun} named {name.text}")
}

// Moves on to the next item of a list that's separated by commas, or else past the list's end.
fn has_next_item(edit input: Scanner, close: Str, is_first: Bool) -> Bool {
  if input.eat_token(close) { return false }
  if not is_first and not input.eat_token(",") { fail input.error("expected ',' or '{close}'") }
  true
}

// Reads a declaration such as `Track(next, dock{fresh, spent})`.
pub fn read_kind(edit input: Scanner, kinds: [Kind]) -> Kind {
  name = read_new_name(edit input, "molecule", kinds.map(kind => kind.name))
  var sites = List<SiteKind>()
  input.expect_token("(")
  while has_next_item(edit input, ")", is_first: sites.is_empty()) {
    site_name = read_new_name(edit input, "site", sites.map(site => site.name))
    var states = List<Text>()
    if input.eat_token("\{") {
      while has_next_item(edit input, "}", is_first: states.is_empty()) {
        states.push(read_new_name(edit input, "state", states).text)
      }
    }

    sites.push(SiteKind { name: site_name.text, states })
  }

  Kind { name: name.text, sites }
}

// Reads what's between square brackets. A numbered bond is only `:bound` until its ends are joined.
fn read_link(edit input: Scanner, place: Place, edit ends: List<BondEnd>) -> Link {
  if input.eat_token(".") { return :free }
  if input.eat_token("_") { return :bound }

  label = read_word(edit input, ascii_set("0123456789"))
  if label.text.is_empty() {
    fail input.error("expected '.', '_' or the number of a bond")
  }

  ends.push(BondEnd { label, place })
  :bound
}

// Reads what follows a site's name, such as `{fresh}[1]`.
fn read_test(edit input: Scanner, site: SiteKind, place: Place, edit ends: List<BondEnd>) -> Test {
  var test = Test { site: place.site }
  loop {
    if test.state is none and input.eat_token("\{") {
      test.state = read_known_name(edit input, "state", site.name, site.states)
      input.expect_token("}")
    } else if test.link is none and input.eat_token("[") {
      test.link = read_link(edit input, place, edit ends)
      input.expect_token("]")
    } else if test.state is none and test.link is none {
      fail input.error("{site.name} needs a state or a bond, as in {site.name}[.]")
    } else {
      return test
    }
  }
}

fn read_site_name(edit input: Scanner, kind: Kind) -> Size {
  read_known_name(edit input, "site", kind.name, kind.sites.map(site => site.name))
}

fn read_part(edit input: Scanner, kinds: [Kind], molecule: Size, edit ends: List<BondEnd>) -> Part {
  kind = read_known_name(edit input, "molecule", "the model", kinds.map(known => known.name))
  var part = Part { kind, tests: [] }
  input.expect_token("(")
  while has_next_item(edit input, ")", is_first: part.tests.is_empty()) {
    site = read_site_name(edit input, kinds[kind])
    site_kind = kinds[kind].sites[site]
    if part.test_of(site) is not none { fail input.error("{site_kind.name} is named twice") }
    part.put(read_test(edit input, site_kind, Place { molecule, site }, edit ends))
  }

  part
}

pub fn expect_keyword(edit input: Scanner, keyword: Str) {
  if not input.eat_keyword(keyword, name_bytes) { fail input.error("expected '{keyword}'") }
}

// Reads what follows the star in `Track(prev[1]) * 20 by next to prev`, and turns the pattern's
// last part into such a chain. What that part says about the bonds of those two sites is for the
// chain's two ends.
fn read_chain(edit input: Scanner, kinds: [Kind], edit found: Pattern, edit ends: List<BondEnd>) {
  first = found.parts.size - 1
  part = found.parts[first]
  length = read_count(edit input)
  if length == 0 { fail input.error("a chain needs at least one molecule") }
  expect_keyword(edit input, "by")
  forward = read_site_name(edit input, kinds[part.kind])
  expect_keyword(edit input, "to")
  backward = read_site_name(edit input, kinds[part.kind])
  if forward == backward { fail input.error("a chain is joined by two different sites") }

  found.parts.grow_by(length - 1, part)
  for molecule in first + 1..found.parts.size {
    found.join(Place { molecule: molecule - 1, site: forward }, Place { molecule, site: backward })
  }

  for edit end in ends {
    if end.place.molecule != first or end.place.site == backward { continue }
    if end.place.site != forward {
      fail input.error_at(end.label.offset, "a chain can only have numbered bonds at its two ends")
    }

    end.place.molecule = found.parts.size - 1
  }
}

// Reads molecules that are separated by commas, such as `Walker(foot[1]), Track(dock[1])`.
pub fn read_pattern(edit input: Scanner, kinds: [Kind]) -> Pattern {
  var found = Pattern {}, ends = List<BondEnd>()
  while found.parts.is_empty() or input.eat_token(",") {
    found.parts.push(read_part(edit input, kinds, found.parts.size, edit ends))
    if input.eat_token("*") { read_chain(edit input, kinds, edit found, edit ends) }
  }

  for label, uses in ends.group_by(end => end.label.text) {
    [one, other] = uses else fail input.error_at(
      uses[0].label.offset,
      "bond {label} needs 2 ends, but has {uses.size}",
    )

    found.join(one.place, other.place)
  }

  found
}
