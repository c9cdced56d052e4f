// The conditions that a question is put on: its own dependencies, and those that it takes on.

part of divisions

// A question's own dependencies, and then those that it takes on from up to `levels` questions
// above it. This has a meaning even on a paper whose parents form a circle.
spec fn conditions_within(questions: [Question], question: Question, levels: Int) -> [Dependency] {
  claim question.depends_on.is_prefix_of(result)
  decreases levels

  if levels <= 0 { return question.depends_on }
  id = question.amends else return question.depends_on
  at = questions.find_where(other => other.id == id) else return question.depends_on
  with_taken_on(question.depends_on, conditions_within(questions, questions[at], levels - 1))
}

spec fn conditions_of(questions: [Question], question: Question) -> [Dependency] {
  conditions_within(questions, question, questions.size)
}

// `own`, and then each of the parent's that isn't `regardless` and isn't there yet.
spec fn with_taken_on(own: [Dependency], parents: [Dependency]) -> [Dependency] {
  claim own.is_prefix_of(result)
  claim every dependency: Dependency {
    result.has(dependency)
      == (own.has(dependency) or (parents.has(dependency) and dependency.put != :regardless))
  }

  last = parents.last() else return own
  before = with_taken_on(own, parents[..parents.size - 1])
  if last.put == :regardless or before.has(last) { before } else { before + [last] }
}

// Returns the conditions of the question at each position. `order` has each amendment before its
// parent, so going through it backward finishes a parent's conditions before they're taken on.
fn all_conditions(
  questions: [Question],
  positions: Map<Text, Int>,
  order: [u32],
) -> List<List<Dependency>> {
  var conditions = questions.map(question => question.depends_on)
  for at in reverse order {
    parent = questions[at].amends else continue
    conditions[at] = take_on(questions[at].depends_on, conditions[positions[parent]])
  }

  conditions
}

fn take_on(own: [Dependency], parents: [Dependency]) -> List<Dependency> {
  claim result == with_taken_on(own, parents)

  var conditions = copy own, held = Set.of(own)
  for dependency in parents {
    if dependency.put == :regardless or held.has(dependency) { continue }
    held.add(dependency)
    conditions.push(dependency)
  }

  conditions
}

// An amendment takes on its parent's impossible conditions, so this goes backward, to meet the
// parent first.
fn Paper.check_conditions(self) fails PaperError {
  for at, question in reverse @questions {
    if impossible_on(@conditions[at]) is some(on) { fail :impossible_conditions(question.id, on) }
  }
}

// Returns a question that can have no result which meets all of these conditions, if there's one.
fn impossible_on(conditions: [Dependency]) -> Text? {
  claim if result is some(on) { is_impossible(conditions, on) } else { are_possible(conditions) }

  // Each condition allows some result, so it takes two to allow none.
  if conditions.size < 2 { return none }

  var allowed = Map<Text, Allowed>()
  for dependency in conditions {
    edit left = allowed.get_or_insert(dependency.on, Allowed {})
    left.agreed = left.agreed and dependency.put.allows(:agreed)
    left.rejected = left.rejected and dependency.put.allows(:rejected)
    left.lapsed = left.lapsed and dependency.put.allows(:lapsed)
    if not (left.agreed or left.rejected or left.lapsed) { return dependency.on }
  }

  none
}

// The results of one question that some conditions on it still allow.
data Allowed { agreed: Bool = true, rejected: Bool = true, lapsed: Bool = true }
