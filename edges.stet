// Builds the edges that lead from each question to those that it waits for.

part of divisions

// Returns an edge from each question's position to that of each of its dependencies and amendments.
fn named_edges(questions: [Question], positions: Map<Text, Int>) -> List<(Int, Int)>
    fails PaperError {
  proved require are_positions(questions, positions)
  claim if fails PaperError(fault) {
    has_fault(questions, fault) and fault is not :impossible_conditions(_, _)
  }

  claim if succeeds { edges_are_waits(questions, result) }
  claim if succeeds { names_are_known(questions, positions) }
  claim if succeeds { has_named_edges(questions, result) }

  var edges = List<(Int, Int)>()
  for at, question in questions {
    for nth, dependency in question.depends_on {
      invariant every done in 0..at { has_parent_edge(questions, edges, done) }
      invariant every done in 0..at {
        every other in questions[done].depends_on { has_edge(questions, edges, done, other) }
      }

      invariant every other in question.depends_on[..nth] {
        positions.has(other.on) and has_edge(questions, edges, at, other)
      }

      target =
        positions.get(dependency.on) else fail :unknown_dependency(question.id, dependency.on)

      edges.push((at, target))
    }

    if question.amends is some(parent) {
      source = positions.get(parent) else fail :unknown_parent(question.id, parent)
      edges.push((source, at))
    }
  }

  edges
}

// Returns the named edges, and one for each dependency that's taken on. A question's edges are
// followed in turn, so they're sorted, to bring others forward in the paper's order.
fn all_edges(
  questions: [Question],
  positions: Map<Text, Int>,
  conditions: [List<Dependency>],
  named: [(Int, Int)],
) -> List<(Int, Int)> {
  proved require are_positions(questions, positions), names_are_known(questions, positions)
  proved require are_conditions(questions, questions, conditions)
  proved require edges_are_waits(questions, named), has_named_edges(questions, named)
  claim edges_are_waits(questions, result), has_named_edges(questions, result)
  claim has_condition_edges(questions, conditions, result)

  var edges = copy named
  for at, question in questions {
    invariant edges_are_waits(questions, edges), named.is_prefix_of(edges)
    invariant has_condition_edges(questions, conditions[..at], edges)

    prove conditions[at] == conditions_of(questions, question)
    prove every dependency in question.depends_on { has_edge(questions, named, at, dependency) }
    prove every dependency in question.depends_on { has_edge(questions, edges, at, dependency) }
    for nth in question.depends_on.size..conditions[at].size {
      invariant edges_are_waits(questions, edges), named.is_prefix_of(edges)
      invariant has_condition_edges(questions, conditions[..at], edges)
      invariant every done in 0..nth { has_edge(questions, edges, at, conditions[at][done]) }

      dependency = conditions[at][nth]
      proof dependency_is_waited_for(questions, at, dependency)
      proof condition_is_named(questions, at, questions.size, dependency)
      edges.push((at, positions[dependency.on]))
    }
  }

  spec unsorted = edges
  edges.sort()
  prove every edge in edges { unsorted.has(edge) }
  prove every edge in unsorted { edges.has(edge) }
  prove every edge in named { edges.has(edge) }
  edges
}

// Each dependency and each parent is on the paper.
spec fn names_are_known(questions: [Question], positions: Map<Text, Int>) -> Bool {
  every question in questions {
    (every dependency in question.depends_on { positions.has(dependency.on) })
      and if question.amends is some(parent) { positions.has(parent) }
  }
}

// Each edge leads from a question to one that it really waits for.
spec fn edges_are_waits(questions: [Question], edges: [(Int, Int)]) -> Bool {
  every edge in edges {
    0 <= edge.0 < questions.size
      and 0 <= edge.1 < questions.size
      and waits_for_id(questions, questions[edge.0].id, questions[edge.1].id)
  }
}

spec fn has_edge(
  questions: [Question],
  edges: [(Int, Int)],
  from: Int,
  dependency: Dependency,
) -> Bool {
  any edge in edges {
    edge.0 == from and 0 <= edge.1 < questions.size and questions[edge.1].id == dependency.on
  }
}

spec fn has_parent_edge(questions: [Question], edges: [(Int, Int)], to: Int) -> Bool {
  if 0 <= to < questions.size and questions[to].amends is some(parent) {
    any edge in edges {
      edge.1 == to and 0 <= edge.0 < questions.size and questions[edge.0].id == parent
    }
  }
}

spec fn has_named_edges(questions: [Question], edges: [(Int, Int)]) -> Bool {
  every at, question in questions {
    has_parent_edge(questions, edges, at)
      and every dependency in question.depends_on { has_edge(questions, edges, at, dependency) }
  }
}

spec fn has_condition_edges(
  questions: [Question],
  conditions: [List<Dependency>],
  edges: [(Int, Int)],
) -> Bool {
  every at, all in conditions {
    every dependency in all { has_edge(questions, edges, at, dependency) }
  }
}

proof fn dependency_is_waited_for(questions: [Question], at: Int, dependency: Dependency) {
  require 0 <= at < questions.size
  require questions[at].depends_on.has(dependency)
    or conditions_of(questions, questions[at]).has(dependency)
  claim waits_for_id(questions, questions[at].id, dependency.on)
}
