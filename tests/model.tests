// Compares the package with a slow model that's written from the spec, and shares no code with it.

import divisions {
  Ballot, Condition, Dependency, Lapse, Outcome, Paper, Question, SetAside, Total, Vote,
}

// With so few members, a roll often repeats one, or leaves one out.
type Member = ann | bob | cat | dan

data Entry { vote: Vote?, is_eligible: Bool }

// A question to be. Its id is its position. It only amends one that's after it, and only waits for
// those before it, so there's no circle. The paper lists the questions by `place`.
data Draft { place: u8, parent: u8?, links: List<(u8, Condition)>, entries: [Entry; 4] }

// A draft whose picks have been turned into positions.
data Plan { parent: Int?, links: List<(Int, Condition)> }

fn plans_of(drafts: [Draft]) -> List<Plan> {
  // The first of each question and all the amendments under it, which its conditions have to
  // precede.
  var firsts = List.filled_by(drafts.size, at => at), plans = List<Plan>()
  for at, draft in drafts {
    var plan = Plan { parent: none, links: [] }
    for (pick, put) in draft.links {
      count = if put == :regardless { at } else { firsts[at] }
      if count > 0 { plan.links.push((Int(pick) % count, put)) }
    }

    if draft.parent is some(pick) and at + 1 < drafts.size {
      parent = at + 1 + Int(pick) % (drafts.size - at - 1)
      plan.parent = parent
      firsts[parent] = min(firsts[parent], firsts[at])
    }

    plans.push(plan)
  }

  plans
}

// A question's own dependencies, then those that it takes from its parent, and so on upward.
fn model_conditions(plans: [Plan], at: Int) -> List<(Int, Condition)> {
  var conditions = copy plans[at].links, above = plans[at].parent
  while above is some(parent) {
    for link in plans[parent].links {
      if link.1 != :regardless { conditions.push_unique(link) }
    }

    above = plans[parent].parent
  }

  conditions
}

fn listing_of(drafts: [Draft]) -> List<Int> {
  List.filled_by(drafts.size, at => at).sorted_by(at => drafts[at].place)
}

fn paper_of(drafts: [Draft], plans: [Plan]) -> Paper {
  Paper.load(listing_of(drafts).map(at => Question {
    id: "{at}",
    depends_on: plans[at].links.map(((on, put)) => Dependency { on: "{on}", put }),
    amends: plans[at].parent.map(parent => Text("{parent}")),
  }))
}

fn entry_of(drafts: [Draft], member: Str, question: Str) -> Entry {
  who = Member.from_name(member) else panic("only members are looked up")
  at = question.to_int() else panic("only questions are looked up")
  drafts[at].entries[Int(who)]
}

fn results_that_make_moot(put: Condition) -> List<Outcome> {
  match put {
    :regardless => []
    :if_agreed => [:rejected, :lapsed]
    :if_rejected => [:agreed, :lapsed]
    :unless_agreed => [:agreed]
    :unless_rejected => [:rejected]
    :unless_lapsed => [:lapsed]
  }
}

// Returns each question on which this one's conditions allow no result at all.
fn model_clashes(plans: [Plan], at: Int) -> List<Int> {
  conditions = model_conditions(plans, at)
  conditions
    .map(((on, _)) => on)
    .filter(other => [Outcome.agreed, :rejected, :lapsed].all(outcome => {
      conditions.any(((on, put)) => on == other and results_that_make_moot(put).has(outcome))
    }))
}

// Leaves out just the links that would get the paper refused, starting with the parents'.
fn possible_plans_of(drafts: [Draft]) -> List<Plan> {
  var plans = plans_of(drafts)
  for at in reverse 0..plans.size {
    for link in replace(edit plans[at].links, []) {
      plans[at].links.push(link)
      if not model_clashes(plans, at).is_empty() { _ = plans[at].links.pop() }
    }
  }

  plans
}

// Adds a question to the order unless it's there, after each that it waits for, as they're listed.
fn bring_forward(edit order: List<Text>, listing: [Int], plans: [Plan], at: Int) {
  if order.has("{at}") { return }
  awaited = model_conditions(plans, at).map(((on, _)) => on)
  for other in listing {
    if awaited.has(other) or plans[other].parent == at {
      bring_forward(edit order, listing, plans, other)
    }
  }

  order.push("{at}")
}

fn model_order(drafts: [Draft], plans: [Plan]) -> List<Text> {
  listing = listing_of(drafts)
  var order = List<Text>()
  for at in listing { bring_forward(edit order, listing, plans, at) }
  order
}

// What the report should say about one question.
data Expected {
  total: Total? = none,
  lapse: Lapse? = none,
  counted: List<Ballot> = [],
  set_aside: List<SetAside> = [],
}

// Returns what's expected of each question, by its id.
fn model(drafts: [Draft], plans: [Plan], roll: [Member]) -> Map<Text, Expected> {
  var members = List<Member>()
  for member in roll { members.push_unique(member) }

  var results = Map<Text, Expected>(), outcomes = List<Outcome>()
  for at, draft in drafts {
    question = "{at}"
    unmet = model_conditions(plans, at)
      .filter(((on, put)) => results_that_make_moot(put).has(outcomes[on]))
      .map(((on, put)) => Dependency { on: "{on}", put })
    is_moot = not unmet.is_empty()
    var expected = Expected {}, ayes = 0, noes = 0
    for who in members {
      entry = draft.entries[Int(who)]
      vote = entry.vote else continue
      member = who.name
      if is_moot {
        expected.set_aside.push(SetAside { question, member, vote, reason: :question_lapsed })
      } else if not entry.is_eligible {
        expected.set_aside.push(SetAside { question, member, vote, reason: :member_ineligible })
      } else {
        expected.counted.push(Ballot { member, vote, is_eligible: true })
        if vote == :aye { ayes += 1 } else { noes += 1 }
      }
    }

    if is_moot {
      expected.lapse = Lapse { question, unmet }
      outcomes.push(:lapsed)
    } else {
      expected.total = Total { question, ayes, noes, is_agreed: ayes > noes }
      outcomes.push(if ayes > noes { :agreed } else { :rejected })
    }

    results[question] = expected
  }

  results
}

test "the report is the model's, in the same order, however the paper is listed" (
  drafts: List<Draft>,
  roll: List<Member>,
) {
  plans = possible_plans_of(drafts)
  report = paper_of(drafts, plans).settle(
    roll.map(member => Text(member.name)),
    (member, question) => entry_of(drafts, member, question).vote,
    (member, question) => entry_of(drafts, member, question).is_eligible,
  )

  expected = model(drafts, plans, roll)
  order = model_order(drafts, plans)
  expect report.totals() == order.filter_map(id => expected[id].total)
  expect report.lapsed() == order.filter_map(id => expected[id].lapse)
  expect report.set_aside() == order.flat_map(id => expected[id].set_aside)
  for id in order {
    division = report.get(id) else panic("each question has a result")
    expect division.question == id
    expect division.counted == expected[id].counted
    expect division.set_aside == expected[id].set_aside
  }

  expect report.get("{drafts.size}") is none
}

test "the questions are settled in the model's order" (drafts: List<Draft>) {
  plans = possible_plans_of(drafts)
  expect paper_of(drafts, plans).questions.map(question => question.id)
    == model_order(drafts, plans)
}

test "a paper is refused just if the model finds impossible conditions, where they begin" (
  drafts: List<Draft>,
) {
  plans = plans_of(drafts)
  _ = paper_of(drafts, plans) catch :impossible_conditions(id, on) {
    at = id.to_int() else panic("only questions are named")
    expect model_clashes(plans, at).any(other => "{other}" == on)
    if plans[at].parent is some(parent) { expect model_clashes(plans, parent).is_empty() }
    return
  }

  for at in 0..plans.size { expect model_clashes(plans, at).is_empty() }
}
