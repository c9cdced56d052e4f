// Finds the order that the questions are settled in, or else a circle, and shows that it's right.

part of divisions

import graph

// Returns the position of each question, after all those that it has an edge to.
fn settling_order(questions: [Question], edges: [(Int, Int)]) -> List<u32> fails PaperError {
  proved require edges_are_waits(questions, edges)
  claim if fails PaperError(fault) { has_fault(questions, fault) and fault is :circular(_) }
  claim if succeeds { order_has_each_once(result, questions.size) }
  claim if succeeds { follows_edges(result, edges) }

  needs = graph.Graph.from_edges(questions.size, edges) else {
    panic("a paper has at most 2^30 questions, and 2^30 links between them")
  }

  order = needs.reverse_toposort() catch cycle {
    fail :circular(checked_circle(questions, edges, cycle.nodes))
  }

  proof pigeonhole(range_list(0, questions.size), at => at, order.map(at => Int(at)))
  order
}

// Returns the ids of the questions at these positions. The graph library doesn't prove that a cycle
// which it reports is one, so this checks each link, and panics sooner than give a false reason.
fn checked_circle(questions: [Question], edges: [(Int, Int)], positions: [u32]) -> List<Text> {
  proved require edges_are_waits(questions, edges)
  claim is_circle(questions, result)

  if positions.is_empty() { panic("a cycle has a node") }
  ids = positions.map(at => questions.get(at)?.id else panic("each node is a question"))
  links = Set.of(edges)
  for turn, at in positions {
    next = positions.get(turn + 1) else positions[0]
    if not links.has((Int(at), Int(next))) { panic("each node in a cycle leads to the next") }
  }

  ids
}

spec fn order_has_each_once(order: [u32], size: Int) -> Bool {
  order.size == size
    and order.all_distinct(at => at)
    and (every at in order { at < size })
    and every wanted in 0..size {
      any at in order { at == wanted }
    }
}

// Each position comes after all those that it has an edge to.
spec fn follows_edges(order: [u32], edges: [(Int, Int)]) -> Bool {
  every turn, at in order {
    every edge in edges {
      if edge.0 == at {
        any earlier in 0..turn { order[earlier] == edge.1 }
      }
    }
  }
}

spec fn amendments_are_first(questions: [Question], order: [u32]) -> Bool {
  every turn in 0..order.size { parent_is_later(questions, order, turn) }
}

spec fn parent_is_later(questions: [Question], order: [u32], turn: Int) -> Bool {
  0 <= turn < order.size
    and order[turn] < questions.size
    and if questions[order[turn]].amends is some(parent) {
      any later in turn + 1..order.size {
        order[later] < questions.size and questions[order[later]].id == parent
      }
    }
}

proof fn edges_put_amendments_first(questions: [Question], edges: [(Int, Int)], order: [u32]) {
  require has_named_edges(questions, edges)
  require order_has_each_once(order, questions.size), follows_edges(order, edges)
  claim amendments_are_first(questions, order)

  prove every turn in 0..order.size { parent_is_later(questions, order, turn) } by {
    edge_puts_amendment_first(questions, edges, order, turn)
  }
}

proof fn edge_puts_amendment_first(
  questions: [Question],
  edges: [(Int, Int)],
  order: [u32],
  turn: Int,
) {
  require 0 <= turn < order.size, has_parent_edge(questions, edges, order[turn])
  require order_has_each_once(order, questions.size), follows_edges(order, edges)
  claim parent_is_later(questions, order, turn)

  if questions[order[turn]].amends is some(parent) {
    if edges.first_where(
      edge => edge.1 == order[turn]
        and 0 <= edge.0 < questions.size
        and questions[edge.0].id == parent
    ) is some(found) {
      if order.find_where(at => at == found.0) is some(later) {
        prove any earlier in 0..later { order[earlier] == found.1 }
        prove turn < later
      }
    }
  }
}

// `ordered` has the question at each of the order's positions.
spec fn is_arranged(questions: [Question], order: [u32], ordered: [Question]) -> Bool {
  order_has_each_once(order, questions.size)
    and ordered.size == order.size
    and every turn, at in order { ordered[turn] == questions[at] }
}

proof fn order_puts_waits_first(
  questions: [Question],
  conditions: [List<Dependency>],
  edges: [(Int, Int)],
  order: [u32],
  ordered: [Question],
  ordered_conditions: [List<Dependency>],
) {
  require is_arranged(questions, order, ordered), amendments_are_first(questions, order)
  require has_condition_edges(questions, conditions, edges), follows_edges(order, edges)
  require conditions.size == questions.size, ordered_conditions.size == order.size
  require every turn, at in order { ordered_conditions[turn] == conditions[at] }
  claim waits_come_first(ordered, ordered_conditions)
}

proof fn order_keeps_conditions(
  questions: [Question],
  conditions: [List<Dependency>],
  order: [u32],
  ordered: [Question],
  ordered_conditions: [List<Dependency>],
) {
  require questions.all_distinct(question => question.id)
  require is_arranged(questions, order, ordered), amendments_are_first(questions, order)
  require are_conditions(questions, questions, conditions), ordered_conditions.size == order.size
  require every turn, at in order { ordered_conditions[turn] == conditions[at] }
  claim are_conditions(questions, ordered, ordered_conditions)
  claim every at, question in ordered {
    if question.amends is none { ordered_conditions[at] == question.depends_on }
  }

  claim every at, question in ordered {
    every above, parent in ordered {
      if question.amends == parent.id {
        ordered_conditions[at] == with_taken_on(question.depends_on, ordered_conditions[above])
      }
    }
  } by {
    parent_is_taken_on(questions, order, order[at], order[above])
  }
}
