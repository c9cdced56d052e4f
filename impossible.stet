// Finds a question whose conditions on one other can never all be met.

part of divisions

// An amendment takes on its parent's impossible conditions, so this goes backward, to meet the
// parent first.
fn Paper.check_conditions(self) fails PaperError {
  claim succeeds == every conditions in @conditions { are_possible(conditions) }
  claim if fails PaperError(fault) {
    fault is :impossible_conditions(id, on) and any at, question in @questions {
      question.id == id
        and is_impossible(@conditions[at], on)
        and every later in at + 1..@questions.size { are_possible(@conditions[later]) }
    }
  }

  for at, question in reverse @questions {
    if impossible_on(@conditions[at]) is some(on) { fail :impossible_conditions(question.id, on) }
  }
}

// Returns a question that can have no result which meets all of these conditions, if there's one.
fn impossible_on(conditions: [Dependency]) -> Text? {
  claim if result is some(on) { is_impossible(conditions, on) } else { are_possible(conditions) }

  // Each condition allows some result, so it takes two to allow none.
  if conditions.size < 2 { return none }

  var allowed = Map<Text, Allowed>()
  for at, dependency in conditions {
    invariant every done in conditions[..at] { allowed.has(done.on) }
    invariant every on, results in allowed {
      results.agreed != rules_out(conditions[..at], on, :agreed)
        and results.rejected != rules_out(conditions[..at], on, :rejected)
        and results.lapsed != rules_out(conditions[..at], on, :lapsed)
        and (results.agreed or results.rejected or results.lapsed)
    }

    edit left = allowed.get_or_insert(dependency.on, Allowed {})
    left.agreed = left.agreed and dependency.put.allows(:agreed)
    left.rejected = left.rejected and dependency.put.allows(:rejected)
    left.lapsed = left.lapsed and dependency.put.allows(:lapsed)
    if not (left.agreed or left.rejected or left.lapsed) { return dependency.on }
  }

  none
}

// The results of one question that some conditions on it still allow.
data Allowed { agreed: Bool = true, rejected: Bool = true, lapsed: Bool = true }
