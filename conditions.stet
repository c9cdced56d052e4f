// The conditions that a question is put on: its own dependencies, and those that it takes on.

part of divisions

// A question's own dependencies, and then those that it takes on from up to `levels` questions
// above it. This has a meaning even on a paper whose parents form a circle.
spec fn conditions_within(questions: [Question], question: Question, levels: Int) -> [Dependency] {
  claim question.depends_on.is_prefix_of(result)
  decreases levels

  if levels <= 0 { return question.depends_on }
  id = question.amends else return question.depends_on
  at = questions.find_where(other => other.id == id) else return question.depends_on
  with_taken_on(question.depends_on, conditions_within(questions, questions[at], levels - 1))
}

spec fn conditions_of(questions: [Question], question: Question) -> [Dependency] {
  conditions_within(questions, question, questions.size)
}

// `conditions` has those of each question that's listed.
spec fn are_conditions(
  questions: [Question],
  listed: [Question],
  conditions: [List<Dependency>],
) -> Bool {
  conditions.size == listed.size
    and every at, question in listed { conditions[at] == conditions_of(questions, question) }
}

// `own`, and then each of the parent's that isn't `regardless` and isn't there yet.
spec fn with_taken_on(own: [Dependency], parents: [Dependency]) -> [Dependency] {
  claim own.is_prefix_of(result)
  claim every dependency: Dependency {
    result.has(dependency)
      == (own.has(dependency) or (parents.has(dependency) and dependency.put != :regardless))
  }

  last = parents.last() else return own
  before = with_taken_on(own, parents[..parents.size - 1])
  if last.put == :regardless or before.has(last) { before } else { before + [last] }
}

// Returns the conditions of the question at each position. `order` has each amendment before its
// parent, so going through it backward finishes a parent's conditions before they're taken on.
fn all_conditions(
  questions: [Question],
  positions: Map<Text, Int>,
  order: [u32],
) -> List<List<Dependency>> {
  proved require are_positions(questions, positions), names_are_known(questions, positions)
  proved require order_has_each_once(order, questions.size), amendments_are_first(questions, order)
  claim are_conditions(questions, questions, result)

  var conditions = questions.map(question => question.depends_on)
  for turn, at in reverse order {
    invariant every done in turn..order.size {
      conditions[order[done]] == conditions_of(questions, questions[order[done]])
    }

    invariant every other, question in questions {
      if question.amends is none { conditions[other] == question.depends_on }
    }

    parent = questions[at].amends else continue
    proof parent_is_taken_on(questions, order, at, positions[parent])
    prove conditions[positions[parent]] == conditions_of(questions, questions[positions[parent]])
    conditions[at] = take_on(questions[at].depends_on, conditions[positions[parent]])
  }

  conditions
}

fn take_on(own: [Dependency], parents: [Dependency]) -> List<Dependency> {
  claim result == with_taken_on(own, parents)

  var conditions = copy own, held = Set.of(own)
  for dependency in parents {
    invariant every other: Dependency { held.has(other) == conditions.has(other) }

    if dependency.put == :regardless or held.has(dependency) { continue }
    held.add(dependency)
    conditions.push(dependency)
  }

  conditions
}

// An amendment takes on its parent's impossible conditions, so this goes backward, to meet the
// parent first.
fn Paper.check_conditions(self) fails PaperError {
  claim succeeds == every conditions in @conditions { are_possible(conditions) }
  claim if fails PaperError(fault) {
    fault is :impossible_conditions(id, on) and any at, question in @questions {
      question.id == id
        and is_impossible(@conditions[at], on)
        and every later in at + 1..@questions.size { are_possible(@conditions[later]) }
    }
  }

  for at, question in reverse @questions {
    if impossible_on(@conditions[at]) is some(on) { fail :impossible_conditions(question.id, on) }
  }
}

// Returns a question that can have no result which meets all of these conditions, if there's one.
fn impossible_on(conditions: [Dependency]) -> Text? {
  claim if result is some(on) { is_impossible(conditions, on) } else { are_possible(conditions) }

  // Each condition allows some result, so it takes two to allow none.
  if conditions.size < 2 { return none }

  var allowed = Map<Text, Allowed>()
  for at, dependency in conditions {
    invariant every done in conditions[..at] { allowed.has(done.on) }
    invariant every on, results in allowed {
      results.agreed != rules_out(conditions[..at], on, :agreed)
        and results.rejected != rules_out(conditions[..at], on, :rejected)
        and results.lapsed != rules_out(conditions[..at], on, :lapsed)
        and (results.agreed or results.rejected or results.lapsed)
    }

    edit left = allowed.get_or_insert(dependency.on, Allowed {})
    left.agreed = left.agreed and dependency.put.allows(:agreed)
    left.rejected = left.rejected and dependency.put.allows(:rejected)
    left.lapsed = left.lapsed and dependency.put.allows(:lapsed)
    if not (left.agreed or left.rejected or left.lapsed) { return dependency.on }
  }

  none
}

// The results of one question that some conditions on it still allow.
data Allowed { agreed: Bool = true, rejected: Bool = true, lapsed: Bool = true }
