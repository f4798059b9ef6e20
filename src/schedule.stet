// Works through a model's timed statements, one firing at a time.
import ./matching
import ./mixture { Mixture }
import ./rule { Rule }

pub type Time = F64 where it.is_finite() and it >= 0.0, "has to be a time of 0 or more"

// The statement `at TIME fire RULE`. The rule's left side is one piece.
pub data Timed { time: Time, rule: Size }

// A firing that's about to happen.
pub data Due { time: F64, rule: Size, molecules: List<Size> }

pub type Schedule {
  pub readonly statements: List<Timed>,  // In the order that they take effect.
  pub readonly finished: Size = 0,       // How many of them are over.
  // Once the next one has begun, the matches that it found then and that haven't had their turn.
  waiting: List<List<Size>>? = none,
}
  claim @finished <= @statements.size
  claim every later, timed in @statements {
    every earlier in 0..later { @statements[earlier].time <= timed.time }
  }

// Whether a statement for this time, or for an earlier one, isn't over.
pub spec fn Schedule.has_due(self, time: F64) -> Bool {
  any at in @finished..@statements.size { @statements[at].time <= time }
}

// Whether the first statement that isn't over is for just this time and rule.
pub spec fn Schedule.is_at(self, time: F64, rule: Size) -> Bool {
  @statements.get(@finished) is some(timed) and timed.time == time and timed.rule == rule
}

// Whether it has only gone forward since `before`, and past no statement after the deadline.
pub spec fn Schedule.follows(self, before: Schedule, deadline: F64) -> Bool {
  identical(@statements, before.statements)
    and before.finished <= @finished
    and every at in before.finished..@finished { @statements[at].time <= deadline }
}

// The sort is stable, so statements with one time stay as they were written.
pub fn Schedule.new(written: [Timed]) -> Schedule {
  claim is_permutation(result.statements, written) and result.finished == 0

  Schedule { statements: written.sorted_by(timed => timed.time) }
}

// The time of the first statement that isn't over.
pub fn Schedule.next_time(self) -> Time? { @statements.get(@finished)?.time }

// Returns the next timed firing, unless there's none by the deadline. The caller has to carry it
// out before asking again. `matches_of` lists a rule's matches as a statement begins.
pub fn Schedule.take_due(
  edit self,
  deadline: F64,
  rules: [Rule],
  mixture: Mixture,
  matches_of: fn(Size) -> List<List<Size>>,
) -> Due? {
  claim @follows(old self, deadline)
  claim if result is some(due) {
    @is_at(due.time, due.rule)
      and due.time <= deadline
      and rules[due.rule].left.is_match(mixture, due.molecules)
  } else {
    not @has_due(deadline)
  }

  while @statements.get(@finished) is some(Timed { time, rule }) and time <= deadline {
    var waiting = @waiting.take() else matches_of(rule)
    while waiting.pop() is some(molecules) {
      // One of this statement's earlier firings may have spoiled the match.
      if not matching.is_match(rules[rule].left, mixture, molecules) { continue }
      @waiting = waiting
      return Due { time, rule, molecules }
    }

    @finished += 1
  }

  none
}
