// Settles papers that are far larger than a real one: a wide house, and a very long chain.
// It also refuses a very long circle, and takes conditions down long chains of amendments.
// And it holds and resumes a long chain, and a question with a great many amendments.
// Last, it casts a great many proxy votes, and checks a great many records for missed votes.
import divisions { Dependency, Paper, Proxy, Question, Share, Sitting, Vote }

data WrongReport { questions: Int, members: Int }

// Each question needs the next one to be agreed, so the whole paper has to be reversed. The middle
// one is rejected, and the half that's listed before it lapses.
fn settle_chain(questions: Size, members: Size) {
  paper = Paper.load(List.filled_by(questions, at => Question {
    id: "{at}",
    depends_on: if at + 1 < questions {
      [Dependency { on: "{at + 1}", put: :if_agreed }]
    } else {
      []
    },
  }))

  half = questions / 2
  middle = "{half}"
  report = paper.settle(
    List.filled_by(members, at => "member {at}"),
    (_, question) => if question == middle { Vote.no } else { Vote.aye },
    (_, _) => true,
  )

  totals = report.totals()
  is_right = totals.size == questions - half
    and totals.all(total => total.ayes + total.noes == members)
    and report.lapsed().size == half
    and report.set_aside().size == half * members
  if not is_right { fail WrongReport { questions, members } }
}

// Each question amends the one before it. The first `conditional` of them are each put only if a
// question of their own is agreed, and none of those is, so the whole chain lapses.
fn settle_amendments(questions: Size, conditional: Size) {
  gates = List.filled_by(conditional, at => Question { id: "gate {at}" })
  chain = List.filled_by(questions, at => Question {
    id: "{at}",
    depends_on: if at < conditional {
      [Dependency { on: "gate {at}", put: :if_agreed }]
    } else {
      []
    },
    amends: if at > 0 { "{at - 1}" } else { none },
  })

  lapses = Paper.load(chain + gates).settle(["ann"], (_, _) => Vote.no, (_, _) => true).lapsed()
  if lapses.size != questions { fail WrongReport { questions, members: 1 } }
  for turn, lapse in lapses {
    at = questions - 1 - turn
    if lapse.question != "{at}" or lapse.unmet.size != min(at + 1, conditional) {
      fail WrongReport { questions, members: 1 }
    }
  }
}

// Each question amends the one that `parent_of` gives, but the first. At the first sitting they're
// all one vote short of the quorum or held, and at the second all are carried by the casting vote.
fn hold_and_resume(questions: Size, pairs: Size, parent_of: fn(Int) -> Int) {
  paper = Paper.load(List.filled_by(questions, at => Question {
    id: "{at}",
    amends: if at > 0 { "{parent_of(at)}" } else { none },
    least_share: Share { ayes: 1, of: 2 },
  }))

  roll = List.filled_by(2 * pairs + 1, at => Text("member {at}"))
  opposed = Set.of(roll[..pairs])
  chair = roll[2 * pairs]
  first = paper.settle_at(
    Sitting(roll, quorum: roll.size, chair: chair),
    (_, _) => Vote.aye,
    (_, _) => true,
  )
  second = first.resume(
    Sitting(roll, quorum: 2 * pairs, chair: chair),
    (member, _) => if opposed.has(member) { Vote.no } else { Vote.aye },
    (_, _) => true,
  )

  is_right = first.totals().all(total => total.is_inquorate)
    and first.held().sum(hold => hold.held_for.size) == questions - 1
    and second.totals().count(total => total.is_agreed and total.has_casting_vote) == questions
  if not is_right { fail WrongReport { questions, members: roll.size } }
}

// Only the last `holders` members vote, and between them they hold everyone else's proxies. The
// register has each line twice.
fn settle_by_proxy(questions: Size, members: Size, holders: Size) {
  paper = Paper.load(List.filled_by(questions, at => Question { id: "{at}" }))
  roll = List.filled_by(members, at => Text("member {at}"))
  absent = members - holders
  proxies = Map.of_pairs(List.filled_by(absent, at => (roll[at], roll[absent + at % holders])))
  register = proxies.map((member, holder) => Proxy { member, holder })
  report = paper.settle_at(
    Sitting(roll, quorum: members).with_proxies(register + register),
    (member, _) => if proxies.has(member) { none } else { Vote.aye },
    (_, _) => true,
  )

  is_right = report.divisions.size == questions and report.divisions.all(division => {
    division.outcome == :agreed
      and division.counted.all(ballot => ballot.cast_by == proxies.get(ballot.member))
  })

  if not is_right { fail WrongReport { questions, members } }
}

// Everyone votes on every question, but one member isn't on the roll and one id isn't on the paper.
// They all vote again at a second sitting, when every question is final.
fn check_records(questions: Size, members: Size) {
  ids = List.filled_by(questions + 1, at => Text("question {at}"))
  names = List.filled_by(members + 1, at => Text("member {at}"))
  var votes = Map<(Text, Text), Vote>()
  for name in names {
    for id in ids { votes[(name, id)] = :aye }
  }

  report = Paper.load(ids[..questions].map(id => Question { id }))
    .settle(names[..members], (member, question) => votes.get((member, question)), (_, _) => true)

  again = report.resume(Sitting(names, quorum: 0), (_, _) => Vote.aye, (_, _) => true)
  missed = report.missed_votes(votes, earlier: none)
  is_right = missed.size == questions + members + 1
    and missed.all(entry => entry.question == ids[questions] or entry.member == names[members])
    and again.missed_votes(votes, earlier: report).size == votes.size
  if not is_right { fail WrongReport { questions, members } }
}

data WrongRefusal { questions: Int }

// Each link of a circle is checked before it's named, which mustn't make a long one slow.
fn refuse_circle(questions: Size) {
  _ = Paper.load(List.filled_by(questions, at => Question {
    id: "{at}",
    depends_on: [Dependency { on: "{(at + 1) % questions}", put: :regardless }],
  })) catch :circular(ids) {
    if ids.size == questions { return }
    fail WrongRefusal { questions }
  }

  fail WrongRefusal { questions }
}

// An amendment takes on a very long list of conditions, and contradicts the last of them.
fn refuse_contradiction(questions: Size) {
  gates = List.filled_by(questions, at => Question { id: "{at}" })
  last = "{questions - 1}"
  _ = Paper.load(
    gates + [
      Question {
        id: "main",
        depends_on: gates.map(gate => Dependency { on: gate.id, put: :if_agreed }),
      },
      Question {
        id: "amendment",
        amends: "main",
        depends_on: [Dependency { on: last, put: :if_rejected }],
      },
    ]
  ) catch :impossible_conditions(id, on) {
    if id == "amendment" and on == last { return }
    fail WrongRefusal { questions }
  }

  fail WrongRefusal { questions }
}

fn main() {
  settle_chain(questions: 1_000, members: 3_000)
  settle_chain(questions: 200_000, members: 3)
  settle_amendments(questions: 200_000, conditional: 2)
  settle_amendments(questions: 1_000, conditional: 1_000)
  hold_and_resume(questions: 1_000, pairs: 1_500, parent_of: at => at / 2)
  hold_and_resume(questions: 200_000, pairs: 1, parent_of: at => at - 1)
  hold_and_resume(questions: 200_000, pairs: 1, parent_of: _ => 0)
  refuse_circle(questions: 200_000)
  refuse_contradiction(questions: 200_000)
  settle_by_proxy(questions: 1_000, members: 3_000, holders: 1_500)
  settle_by_proxy(questions: 3, members: 200_000, holders: 1)
  check_records(questions: 1_000, members: 3_000)
  check_records(questions: 200_000, members: 3)
}
