// Numbers what a story's steps need and change, since finding its detours replays it many times.
import ./paths { Bond }
import ./steps { Fact, Slot, Step }

// A step's use of a subject. These are the numbers of the subject and of two of its conditions.
pub data Move { subject: Size, before: Size, after: Size }

pub data Numbered {
  slots: List<Slot>,  // For each subject, the slot that says how long a change to it lasted.
  moves: List<List<Move>>,  // For each step.
  holds_at_start: List<Bool>,  // For each condition.
}

// A bond that's a step's cut is a subject apart from its sites' slots, since that step only needs
// it to be gone, whatever those hold.
type Subject = slot(Slot) | cut(Bond)
type Condition = fact(Fact) | gone(Bond) | there(Bond)

fn Subject.lasting_slot(self) -> Slot {
  match self {
    :slot(slot) => slot
    :cut(bond) => :bond(bond.one)
  }
}

// A number is a position in one of these.
type Numbers {
  first_conditions: Map<Subject, Size> = Map(),  // What each subject's first user found.
  conditions: Set<Condition> = Set(),
}

fn Numbers.of_condition(edit self, condition: Condition) -> Size {
  if @conditions.position(condition) is some(number) { return number }

  @conditions.add(condition)
  @conditions.size - 1
}

fn Numbers.move(edit self, subject: Subject, from: Condition, to: Condition) -> Move {
  before = @of_condition(from)
  after = if to == from { before } else { @of_condition(to) }
  number = @first_conditions.position(subject) else @first_conditions.size
  if number == @first_conditions.size { @first_conditions[subject] = before }
  Move { subject: number, before, after }
}

// `cuts_of` gives the bonds that have to be gone before a step.
pub fn Numbered.new(story: [Step], cuts_of: fn(Step) -> List<Bond>) -> Numbered {
  all_cuts = Set.of(story.flat_map(step => cuts_of(step)))
  var numbers = Numbers {}
  moves = story.map(step => {
    var own =
      step.uses.map((slot, use) => numbers.move(:slot(slot), :fact(use.before), :fact(use.after)))
    if all_cuts.is_empty() { return own }

    for bond in cuts_of(step) { own.push(numbers.move(:cut(bond), :gone(bond), :gone(bond))) }
    for bond in step.broken_bonds() {
      if all_cuts.has(bond) {
        own.push(numbers.move(:cut(bond), :there(bond), :gone(bond)))
      }
    }

    for bond in step.new_bonds() {
      if all_cuts.has(bond) {
        own.push(numbers.move(:cut(bond), :gone(bond), :there(bond)))
      }
    }

    own
  })

  var holds_at_start = List.filled(numbers.conditions.size, false)
  for _, condition in numbers.first_conditions { holds_at_start[condition] = true }
  slots = numbers.first_conditions.map((subject, _) => subject.lasting_slot())
  Numbered { slots, moves, holds_at_start }
}
