// Why the edges between questions give an order that they can be settled in. Only proofs use this.

part of divisions

spec fn are_positions(questions: [Question], positions: Map<Text, Int>) -> Bool {
  questions.all_distinct(question => question.id)
    and (every question in questions { positions.has(question.id) })
    and every id, at in positions { 0 <= at < questions.size and questions[at].id == id }
}

// Each dependency and each parent is on the paper.
spec fn names_are_known(questions: [Question], positions: Map<Text, Int>) -> Bool {
  every question in questions {
    (every dependency in question.depends_on { positions.has(dependency.on) })
      and if question.amends is some(parent) { positions.has(parent) }
  }
}

// Each edge leads from a question to one that it really waits for.
spec fn are_waits(questions: [Question], edges: [(Int, Int)]) -> Bool {
  every edge in edges {
    0 <= edge.0 < questions.size
      and 0 <= edge.1 < questions.size
      and waits_for(questions, questions[edge.0].id, questions[edge.1].id)
  }
}

spec fn has_edge(
  questions: [Question],
  edges: [(Int, Int)],
  from: Int,
  dependency: Dependency,
) -> Bool {
  any edge in edges {
    edge.0 == from and 0 <= edge.1 < questions.size and questions[edge.1].id == dependency.on
  }
}

spec fn has_parent_edge(questions: [Question], edges: [(Int, Int)], to: Int) -> Bool {
  if 0 <= to < questions.size and questions[to].amends is some(parent) {
    any edge in edges {
      edge.1 == to and 0 <= edge.0 < questions.size and questions[edge.0].id == parent
    }
  }
}

spec fn has_named_edges(questions: [Question], edges: [(Int, Int)]) -> Bool {
  every at, question in questions {
    has_parent_edge(questions, edges, at)
      and every dependency in question.depends_on { has_edge(questions, edges, at, dependency) }
  }
}

spec fn has_condition_edges(
  questions: [Question],
  conditions: [List<Dependency>],
  edges: [(Int, Int)],
) -> Bool {
  every at, all in conditions {
    every dependency in all { has_edge(questions, edges, at, dependency) }
  }
}

spec fn order_has_each_once(order: [u32], size: Int) -> Bool {
  order.size == size
    and order.all_distinct(at => at)
    and (every at in order { at < size })
    and every wanted in 0..size {
      any at in order { at == wanted }
    }
}

// Each position comes after all those that it has an edge to.
spec fn follows_edges(order: [u32], edges: [(Int, Int)]) -> Bool {
  every turn, at in order {
    every edge in edges {
      if edge.0 == at {
        any earlier in 0..turn { order[earlier] == edge.1 }
      }
    }
  }
}

spec fn amendments_are_first(questions: [Question], order: [u32]) -> Bool {
  every turn in 0..order.size { parent_is_later(questions, order, turn) }
}

spec fn parent_is_later(questions: [Question], order: [u32], turn: Int) -> Bool {
  0 <= turn < order.size
    and order[turn] < questions.size
    and if questions[order[turn]].amends is some(parent) {
      any later in turn + 1..order.size {
        order[later] < questions.size and questions[order[later]].id == parent
      }
    }
}

proof fn dependency_is_awaited(questions: [Question], at: Int, dependency: Dependency) {
  require 0 <= at < questions.size
  require questions[at].depends_on.has(dependency)
    or conditions_of(questions, questions[at]).has(dependency)
  claim waits_for(questions, questions[at].id, dependency.on)
}

proof fn edges_put_amendments_first(questions: [Question], edges: [(Int, Int)], order: [u32]) {
  require has_named_edges(questions, edges)
  require order_has_each_once(order, questions.size), follows_edges(order, edges)
  claim amendments_are_first(questions, order)

  prove every turn in 0..order.size { parent_is_later(questions, order, turn) } by {
    edge_puts_amendment_first(questions, edges, order, turn)
  }
}

proof fn edge_puts_amendment_first(
  questions: [Question],
  edges: [(Int, Int)],
  order: [u32],
  turn: Int,
) {
  require 0 <= turn < order.size, has_parent_edge(questions, edges, order[turn])
  require order_has_each_once(order, questions.size), follows_edges(order, edges)
  claim parent_is_later(questions, order, turn)

  if questions[order[turn]].amends is some(parent) {
    if edges.first_where(
      edge => edge.1 == order[turn]
        and 0 <= edge.0 < questions.size
        and questions[edge.0].id == parent
    ) is some(found) {
      if order.find_where(at => at == found.0) is some(later) {
        prove any earlier in 0..later { order[earlier] == found.1 }
        prove turn < later
      }
    }
  }
}

// `ordered` has the question at each of the order's positions.
spec fn is_arranged(questions: [Question], order: [u32], ordered: [Question]) -> Bool {
  order_has_each_once(order, questions.size)
    and ordered.size == order.size
    and every turn, at in order { ordered[turn] == questions[at] }
}

proof fn order_meets_waits(
  questions: [Question],
  conditions: [List<Dependency>],
  edges: [(Int, Int)],
  order: [u32],
  ordered: [Question],
  ordered_conditions: [List<Dependency>],
) {
  require is_arranged(questions, order, ordered), amendments_are_first(questions, order)
  require has_condition_edges(questions, conditions, edges), follows_edges(order, edges)
  require conditions.size == questions.size, ordered_conditions.size == order.size
  require every turn, at in order { ordered_conditions[turn] == conditions[at] }
  claim waits_are_met(ordered, ordered_conditions)
}

proof fn order_keeps_conditions(
  questions: [Question],
  conditions: [List<Dependency>],
  order: [u32],
  ordered: [Question],
  ordered_conditions: [List<Dependency>],
) {
  require questions.all_distinct(question => question.id)
  require is_arranged(questions, order, ordered), amendments_are_first(questions, order)
  require are_conditions(questions, questions, conditions), ordered_conditions.size == order.size
  require every turn, at in order { ordered_conditions[turn] == conditions[at] }
  claim are_conditions(questions, ordered, ordered_conditions)
  claim every at, question in ordered {
    if question.amends is none { ordered_conditions[at] == question.depends_on }
  }

  claim every at, question in ordered {
    every above, parent in ordered {
      if question.amends == parent.id {
        ordered_conditions[at] == with_taken_on(question.depends_on, ordered_conditions[above])
      }
    }
  } by {
    parent_is_taken_on(questions, order, order[at], order[above])
  }
}
