// Compares the package with a slow model that's written from the spec, and shares no code with it.

import divisions {
  Ballot, Condition, Dependency, Lapse, Outcome, Paper, Question, SetAside, Total, Vote,
}

// With so few members, a roll often repeats one, or leaves one out.
type Member = ann | bob | cat | dan

data Entry { vote: Vote?, is_eligible: Bool }

// A question to be. Its id is its position, and it only depends on those before it, so there's no
// circle. The paper lists the questions by `place`.
data Draft { place: u8, links: List<(u8, Condition)>, entries: [Entry; 4] }

fn links_of(drafts: [Draft], at: Int) -> List<(Int, Condition)> {
  if at == 0 { [] } else { drafts[at].links.map(((pick, put)) => (Int(pick) % at, put)) }
}

fn listing_of(drafts: [Draft]) -> List<Int> {
  List.filled_by(drafts.size, at => at).sorted_by(at => drafts[at].place)
}

fn paper_of(drafts: [Draft]) -> Paper {
  Paper.load(listing_of(drafts).map(at => Question {
    id: "{at}",
    depends_on: links_of(drafts, at).map(((on, put)) => Dependency { on: "{on}", put }),
  }))
}

fn entry_of(drafts: [Draft], member: Str, question: Str) -> Entry {
  who = Member.from_name(member) else panic("only members are looked up")
  at = question.to_int() else panic("only questions are looked up")
  drafts[at].entries[Int(who)]
}

fn results_that_make_moot(put: Condition) -> List<Outcome> {
  match put {
    :regardless => []
    :if_agreed => [:rejected, :lapsed]
    :if_rejected => [:agreed, :lapsed]
    :unless_agreed => [:agreed]
    :unless_rejected => [:rejected]
    :unless_lapsed => [:lapsed]
  }
}

// Adds a question to the order unless it's there, after each that it names, in the paper's order.
fn bring_forward(edit order: List<Text>, drafts: [Draft], at: Int) {
  if order.has("{at}") { return }
  awaited = links_of(drafts, at).map(((on, _)) => on)
  for other in listing_of(drafts) {
    if awaited.has(other) { bring_forward(edit order, drafts, other) }
  }

  order.push("{at}")
}

fn model_order(drafts: [Draft]) -> List<Text> {
  var order = List<Text>()
  for at in listing_of(drafts) { bring_forward(edit order, drafts, at) }
  order
}

// What the report should say about one question.
data Expected {
  total: Total? = none,
  lapse: Lapse? = none,
  counted: List<Ballot> = [],
  set_aside: List<SetAside> = [],
}

// Returns what's expected of each question, by its id.
fn model(drafts: [Draft], roll: [Member]) -> Map<Text, Expected> {
  var members = List<Member>()
  for member in roll { members.push_unique(member) }

  var results = Map<Text, Expected>(), outcomes = List<Outcome>()
  for at, draft in drafts {
    question = "{at}"
    unmet = links_of(drafts, at)
      .filter(((on, put)) => results_that_make_moot(put).has(outcomes[on]))
      .map(((on, put)) => Dependency { on: "{on}", put })
    is_moot = not unmet.is_empty()
    var expected = Expected {}, ayes = 0, noes = 0
    for who in members {
      entry = draft.entries[Int(who)]
      vote = entry.vote else continue
      member = who.name
      if is_moot {
        expected.set_aside.push(SetAside { question, member, vote, reason: :question_lapsed })
      } else if not entry.is_eligible {
        expected.set_aside.push(SetAside { question, member, vote, reason: :member_ineligible })
      } else {
        expected.counted.push(Ballot { member, vote, is_eligible: true })
        if vote == :aye { ayes += 1 } else { noes += 1 }
      }
    }

    if is_moot {
      expected.lapse = Lapse { question, unmet }
      outcomes.push(:lapsed)
    } else {
      expected.total = Total { question, ayes, noes, is_agreed: ayes > noes }
      outcomes.push(if ayes > noes { :agreed } else { :rejected })
    }

    results[question] = expected
  }

  results
}

test "the report is the model's, in the same order, however the paper is listed" (
  drafts: List<Draft>,
  roll: List<Member>,
) {
  report = paper_of(drafts).settle(
    roll.map(member => Text(member.name)),
    (member, question) => entry_of(drafts, member, question).vote,
    (member, question) => entry_of(drafts, member, question).is_eligible,
  )

  expected = model(drafts, roll)
  order = model_order(drafts)
  expect report.totals() == order.filter_map(id => expected[id].total)
  expect report.lapsed() == order.filter_map(id => expected[id].lapse)
  expect report.set_aside() == order.flat_map(id => expected[id].set_aside)
  for id in order {
    division = report.get(id) else panic("each question has a result")
    expect division.question == id
    expect division.counted == expected[id].counted
    expect division.set_aside == expected[id].set_aside
  }

  expect report.get("{drafts.size}") is none
}

test "the questions are settled in the model's order" (drafts: List<Draft>) {
  expect paper_of(drafts).questions.map(question => question.id) == model_order(drafts)
}
