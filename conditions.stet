// The conditions that a question is put on: its own dependencies, and those that it takes on.

part of divisions

// Names a question that has to be settled first, and says which of its results let this one be put.
pub data Dependency { on: Text, put: Condition }

// When a question is put, given the result of one that it depends on.
pub type Condition =
  | regardless
  | if_agreed
  | if_rejected
  | unless_agreed
  | unless_rejected
  | unless_lapsed

// Whether a question with this condition can still be put after that result. After an open one
// it can't be put yet, and is held.
pub table Condition.allows(self, earlier: Outcome) -> Bool {
  _                | :inquorate or :held  => false
  :regardless      | _                    => true
  :if_agreed       | :agreed              => true
  :if_rejected     | :rejected            => true
  :unless_agreed   | :rejected or :lapsed => true
  :unless_rejected | :agreed or :lapsed   => true
  :unless_lapsed   | :agreed or :rejected => true
  _                | _                    => false
}

// Each condition means what its name says.
claim every earlier: Outcome {
  if earlier.is_final {
    Condition.regardless.allows(earlier)
      and Condition.if_agreed.allows(earlier) == (earlier == :agreed)
      and Condition.if_rejected.allows(earlier) == (earlier == :rejected)
      and Condition.unless_agreed.allows(earlier) == (earlier != :agreed)
      and Condition.unless_rejected.allows(earlier) == (earlier != :rejected)
      and Condition.unless_lapsed.allows(earlier) == (earlier != :lapsed)
  } else {
    every put: Condition { not put.allows(earlier) }
  }
}

// A question's own dependencies, and then those that it takes on from up to `levels` questions
// above it. This has a meaning even on a paper whose parents form a circle.
spec fn conditions_within(questions: [Question], question: Question, levels: Int) -> [Dependency] {
  claim question.depends_on.is_prefix_of(result)
  decreases levels

  if levels <= 0 { return question.depends_on }
  id = question.amends else return question.depends_on
  at = questions.find_where(other => other.id == id) else return question.depends_on
  with_taken_on(question.depends_on, conditions_within(questions, questions[at], levels - 1))
}

spec fn conditions_of(questions: [Question], question: Question) -> [Dependency] {
  conditions_within(questions, question, questions.size)
}

// `conditions` has those of each question that's listed.
spec fn are_conditions(
  questions: [Question],
  listed: [Question],
  conditions: [List<Dependency>],
) -> Bool {
  conditions.size == listed.size
    and every at, question in listed { conditions[at] == conditions_of(questions, question) }
}

// `own`, and then each of the parent's that isn't `regardless` and isn't there yet.
spec fn with_taken_on(own: [Dependency], parents: [Dependency]) -> [Dependency] {
  claim own.is_prefix_of(result)
  claim every dependency: Dependency {
    result.has(dependency)
      == (own.has(dependency) or (parents.has(dependency) and dependency.put != :regardless))
  }

  last = parents.last() else return own
  before = with_taken_on(own, parents[..parents.size - 1])
  if last.put == :regardless or before.has(last) { before } else { before + [last] }
}

// Returns the conditions of the question at each position. `order` has each amendment before its
// parent, so going through it backward finishes a parent's conditions before they're taken on.
fn all_conditions(
  questions: [Question],
  positions: Map<Text, Int>,
  order: [u32],
) -> List<List<Dependency>> {
  proved require are_positions(questions, positions), names_are_known(questions, positions)
  proved require order_has_each_once(order, questions.size), amendments_are_first(questions, order)
  claim are_conditions(questions, questions, result)

  var conditions = questions.map(question => question.depends_on)
  for turn, at in reverse order {
    invariant every done in turn..order.size {
      conditions[order[done]] == conditions_of(questions, questions[order[done]])
    }

    invariant every other, question in questions {
      if question.amends is none { conditions[other] == question.depends_on }
    }

    parent = questions[at].amends else continue
    proof parent_is_taken_on(questions, order, at, positions[parent])
    prove conditions[positions[parent]] == conditions_of(questions, questions[positions[parent]])
    conditions[at] = take_on(questions[at].depends_on, conditions[positions[parent]])
  }

  conditions
}

fn take_on(own: [Dependency], parents: [Dependency]) -> List<Dependency> {
  claim result == with_taken_on(own, parents)

  var conditions = copy own, present = Set.of(own)
  for dependency in parents {
    invariant every other: Dependency { present.has(other) == conditions.has(other) }

    if dependency.put == :regardless or present.has(dependency) { continue }
    present.add(dependency)
    conditions.push(dependency)
  }

  conditions
}

// Whatever is taken on is some question's own dependency.
proof fn condition_is_named(questions: [Question], at: Int, levels: Int, dependency: Dependency) {
  require 0 <= at < questions.size,
    conditions_within(questions, questions[at], levels).has(dependency)
  claim any question in questions { question.depends_on.has(dependency) }
  decreases levels

  if levels > 0
      and not questions[at].depends_on.has(dependency)
      and questions[at].amends is some(id) {
    if questions.find_where(other => other.id == id) is some(above) {
      condition_is_named(questions, above, levels - 1, dependency)
    }
  }
}

// Each parent is settled later, so a question has no more levels above it than turns after it.
proof fn more_levels_add_nothing(questions: [Question], order: [u32], turn: Int, levels: Int) {
  require questions.all_distinct(question => question.id), amendments_are_first(questions, order)
  require 0 <= turn < order.size, levels >= order.size - 1 - turn
  claim conditions_within(questions, questions[order[turn]], levels + 1)
    == conditions_within(questions, questions[order[turn]], levels)
  decreases levels

  if questions[order[turn]].amends is some(id) {
    prove every later in turn + 1..order.size {
      conditions_within(questions, questions[order[later]], levels)
        == conditions_within(questions, questions[order[later]], levels - 1)
    } by {
      more_levels_add_nothing(questions, order, later, levels - 1)
    }
  }
}

proof fn parent_is_taken_on(questions: [Question], order: [u32], at: Int, above: Int) {
  require questions.all_distinct(question => question.id), amendments_are_first(questions, order)
  require order_has_each_once(order, questions.size)
  require 0 <= at < questions.size, 0 <= above < questions.size
  require questions[at].amends == questions[above].id
  claim conditions_of(questions, questions[at])
    == with_taken_on(questions[at].depends_on, conditions_of(questions, questions[above]))

  if order.find_where(other => other == at) is some(turn) {
    more_levels_add_nothing(questions, order, turn, questions.size)
  }
}
