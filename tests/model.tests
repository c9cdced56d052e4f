// Compares the package with a slow model that's written from the spec, and shares no code with it.

import divisions {
  Ballot, Condition, Dependency, Hold, InvalidProxy, Lapse, Outcome, Paper, Proxy, Question, Reason,
  Report, SetAside, Share, Sitting, Total, Vote,
}
import ./helpers/reports { missed }

// With so few members, a roll often repeats one, or leaves one out.
type Member = ann | bob | cat | dan

data Entry { vote: Vote?, is_eligible: Bool }

// Enough to be out of reach, with four members.
type Few = Int where 0 <= it <= 4

// Odds of (a, n) ask for a + 1 ayes to every n noes, which is always a valid share.
data Needs { ayes: Few, odds: (Few, Few)? }

// A question to be. Its id is its position. It only amends one that's after it, and only waits for
// those before it, so there's no circle. The paper lists the questions by `place`.
data Draft {
  place: u8,
  parent: u8?,
  links: List<(u8, Condition)>,
  needs: Needs?,
  entries: [Entry; 4],
}

// A sitting to be. The chair is picked from the roll, and `entries` replaces the first drafts'
// votes. `holders` has who's asked to hold each member's proxy.
data Day {
  roll: List<Member>,
  quorum: Few = 0,
  chair: u8? = none,
  holders: [Member?; 4] = [none, none, none, none],
  entries: List<[Entry; 4]> = [],
}

fn Day.chair_of(self) -> Member? {
  pick = try @chair
  if @roll.is_empty() { none } else { @roll[Int(pick) % @roll.size] }
}

// Each pair is a member and their holder.
fn Day.asked_proxies(self) -> List<(Member, Member)> {
  Member.all.filter_map(who => @holders[Int(who)].map(holder => (who, holder)))
}

fn Day.allows(self, who: Member, holder: Member) -> Bool {
  who != holder and @roll.has(who) and @roll.has(holder) and @chair_of() != holder
}

fn Day.proxies(self) -> List<(Member, Member)> {
  @asked_proxies().filter(((who, holder)) => @allows(who, holder))
}

// A draft whose picks have been turned into positions.
data Plan { parent: Int?, links: List<(Int, Condition)> }

fn plans_of(drafts: [Draft]) -> List<Plan> {
  // The first of each question and all the amendments under it, which its conditions have to
  // precede.
  var firsts = List.filled_by(drafts.size, at => at), plans = List<Plan>()
  for at, draft in drafts {
    var plan = Plan { parent: none, links: [] }
    for (pick, put) in draft.links {
      count = if put == :regardless { at } else { firsts[at] }
      if count > 0 { plan.links.push((Int(pick) % count, put)) }
    }

    if draft.parent is some(pick) and at + 1 < drafts.size {
      parent = at + 1 + Int(pick) % (drafts.size - at - 1)
      plan.parent = parent
      firsts[parent] = min(firsts[parent], firsts[at])
    }

    plans.push(plan)
  }

  plans
}

// A question's own dependencies, then those that it takes from its parent, and so on upward.
fn model_conditions(plans: [Plan], at: Int) -> List<(Int, Condition)> {
  var conditions = copy plans[at].links, above = plans[at].parent
  while above is some(parent) {
    for link in plans[parent].links {
      if link.1 != :regardless { conditions.push_unique(link) }
    }

    above = plans[parent].parent
  }

  conditions
}

fn listing_of(drafts: [Draft]) -> List<Int> {
  List.filled_by(drafts.size, at => at).sorted_by(at => drafts[at].place)
}

fn paper_of(drafts: [Draft], plans: [Plan]) -> Paper {
  Paper.load(listing_of(drafts).map(at => Question {
    id: "{at}",
    depends_on: plans[at].links.map(((on, put)) => Dependency { on: "{on}", put }),
    amends: plans[at].parent.map(parent => Text("{parent}")),
    least_ayes: drafts[at].needs?.ayes else 0,
    least_share: drafts[at].needs?.odds.map(((ayes, noes)) => Share {
      ayes: ayes + 1,
      of: ayes + 1 + noes,
    }),
  }))
}

fn entry_of(drafts: [Draft], day: Day, member: Str, question: Str) -> Entry {
  who = Member.from_name(member) else panic("only members are looked up")
  at = question.to_int() else panic("only questions are looked up")
  (day.entries.get(at) else drafts[at].entries)[Int(who)]
}

fn results_that_make_moot(put: Condition) -> List<Outcome> {
  match put {
    :regardless => []
    :if_agreed => [:rejected, :lapsed]
    :if_rejected => [:agreed, :lapsed]
    :unless_agreed => [:agreed]
    :unless_rejected => [:rejected]
    :unless_lapsed => [:lapsed]
  }
}

// Returns each question on which this one's conditions allow no result at all.
fn model_clashes(plans: [Plan], at: Int) -> List<Int> {
  conditions = model_conditions(plans, at)
  conditions
    .map(((on, _)) => on)
    .filter(other => [Outcome.agreed, :rejected, :lapsed].all(outcome => {
      conditions.any(((on, put)) => on == other and results_that_make_moot(put).has(outcome))
    }))
}

// Leaves out just the links that would get the paper refused, starting with the parents'.
fn possible_plans_of(drafts: [Draft]) -> List<Plan> {
  var plans = plans_of(drafts)
  for at in reverse 0..plans.size {
    for link in replace(edit plans[at].links, []) {
      plans[at].links.push(link)
      if not model_clashes(plans, at).is_empty() { _ = plans[at].links.pop() }
    }
  }

  plans
}

// Adds a question to the order unless it's there, after each that it waits for, as they're listed.
fn bring_forward(edit order: List<Text>, listing: [Int], plans: [Plan], at: Int) {
  if order.has("{at}") { return }
  awaited = model_conditions(plans, at).map(((on, _)) => on)
  for other in listing {
    if awaited.has(other) or plans[other].parent == at {
      bring_forward(edit order, listing, plans, other)
    }
  }

  order.push("{at}")
}

fn model_order(drafts: [Draft], plans: [Plan]) -> List<Text> {
  listing = listing_of(drafts)
  var order = List<Text>()
  for at in listing { bring_forward(edit order, listing, plans, at) }
  order
}

// What the report should say about one question.
data Expected {
  outcome: Outcome,
  total: Total? = none,
  lapse: Lapse? = none,
  hold: Hold? = none,
  counted: List<Ballot> = [],
  set_aside: List<SetAside> = [],
}

fn Expected.is_open(self) -> Bool { @outcome is :inquorate | :held }

fn model_ballots(drafts: [Draft], day: Day, question: Str) -> List<Ballot> {
  var ballots = List<Ballot>()
  for voter in Member.all {
    entry = entry_of(drafts, day, voter.name, question)
    vote = entry.vote else continue
    ballots.push(Ballot { member: voter.name, vote, is_eligible: entry.is_eligible })
    for (who, holder) in day.proxies() {
      absent = entry_of(drafts, day, who.name, question)
      if holder == voter and entry.is_eligible and absent.vote is none {
        ballots.push(Ballot {
          member: who.name,
          vote,
          is_eligible: absent.is_eligible,
          cast_by: voter.name,
        })
      }
    }
  }

  var members = List<Member>()
  for member in day.roll { members.push_unique(member) }
  members.flat_map(who => ballots.filter(ballot => ballot.member == who.name))
}

fn model_set_aside(question: Str, ballot: Ballot, reason: Reason) -> SetAside {
  SetAside { question, member: ballot.member, vote: ballot.vote, reason, cast_by: ballot.cast_by }
}

fn model_not_put(question: Str, ballots: [Ballot], outcome: Outcome, reason: Reason) -> Expected {
  Expected { outcome, set_aside: ballots.map(ballot => model_set_aside(question, ballot, reason)) }
}

fn model_carries(needs: Needs?, ayes: Int, noes: Int) -> Bool {
  if ayes <= noes { return false }
  special = needs else return true
  if special.odds is some((a, n)) and ayes * n < noes * (a + 1) { return false }
  ayes >= special.ayes
}

fn model_put(question: Str, needs: Needs?, ballots: [Ballot], day: Day) -> Expected {
  chair = day.chair_of().map(who => Text(who.name))
  others = ballots.filter(ballot => ballot.is_eligible and chair != ballot.member)
  var ayes = others.count(ballot => ballot.vote == :aye)
  var noes = others.count(ballot => ballot.vote == :no)
  is_inquorate = others.size < day.quorum
  is_tied = ayes == noes

  var expected = Expected { outcome: :rejected }, has_casting_vote = false
  for ballot in ballots {
    (member, vote) = (ballot.member, ballot.vote)
    if not ballot.is_eligible {
      expected.set_aside.push(model_set_aside(question, ballot, :member_ineligible))
    } else if chair != member {
      expected.counted.push(ballot)
    } else if is_tied and not is_inquorate {
      expected.counted.push(ballot)
      has_casting_vote = true
      if vote == :aye { ayes += 1 } else { noes += 1 }
    } else {
      expected.set_aside.push(model_set_aside(question, ballot, :casting_vote_not_needed))
    }
  }

  is_agreed = not is_inquorate and model_carries(needs, ayes, noes)
  if is_inquorate { expected.outcome = :inquorate }
  if is_agreed { expected.outcome = :agreed }
  expected.total = Total { question, ayes, noes, is_agreed, is_inquorate, has_casting_vote }
  expected
}

// Brings what's expected of each question, by its id, up to the end of another sitting.
fn model_sitting(
  edit results: Map<Text, Expected>,
  drafts: [Draft],
  plans: [Plan],
  order: [Text],
  day: Day,
) {
  for at, draft in drafts {
    question = "{at}"
    if results.get(question) is some(earlier) and not earlier.is_open() { continue }

    conditions = model_conditions(plans, at).map(((on, put)) => Dependency { on: "{on}", put })
    amendments = List.filled_by(at, other => other).filter(other => plans[other].parent == at)
    awaited = conditions.map(dependency => dependency.on) + amendments.map(other => "{other}")
    held_for = order.filter(id => awaited.has(id) and results[id].is_open())
    unmet = conditions.filter(dependency => {
      results_that_make_moot(dependency.put).has(results[dependency.on].outcome)
    })

    ballots = model_ballots(drafts, day, question)
    results[question] = if not held_for.is_empty() {
      Expected {
        ..model_not_put(question, ballots, :held, :question_held),
        hold: Hold { question, held_for },
      }
    } else if not unmet.is_empty() {
      Expected {
        ..model_not_put(question, ballots, :lapsed, :question_lapsed),
        lapse: Lapse { question, unmet },
      }
    } else {
      model_put(question, draft.needs, ballots, day)
    }
  }
}

fn expect_report(report: Report, expected: Map<Text, Expected>, order: [Text]) {
  expect report.totals() == order.filter_map(id => expected[id].total)
  expect report.lapsed() == order.filter_map(id => expected[id].lapse)
  expect report.held() == order.filter_map(id => expected[id].hold)
  expect report.set_aside() == order.flat_map(id => expected[id].set_aside)
  for id in order {
    division = report.get(id) else panic("each question has a result")
    expect division.question == id and division.outcome == expected[id].outcome
    expect division.counted == expected[id].counted
    expect division.set_aside == expected[id].set_aside
  }

  expect report.get("{order.size}") is none
}

test "the report is the model's, in the same order, however the paper is listed" (
  drafts: List<Draft>,
  roll: List<Member>,
) {
  plans = possible_plans_of(drafts)
  day = Day { roll }
  report = paper_of(drafts, plans).settle(
    roll.map(member => Text(member.name)),
    (member, question) => entry_of(drafts, day, member, question).vote,
    (member, question) => entry_of(drafts, day, member, question).is_eligible,
  )

  order = model_order(drafts, plans)
  var expected = Map<Text, Expected>()
  model_sitting(edit expected, drafts, plans, order, day)
  expect_report(report, expected, order)
}

fn sitting_with(day: Day, proxies: [(Member, Member)]) -> Sitting {
  Sitting(
    day.roll.map(member => Text(member.name)),
    day.quorum,
    day.chair_of().map(who => Text(who.name)),
  ).with_proxies(proxies.map(((who, holder)) => Proxy { member: who.name, holder: holder.name }))
}

fn sitting_of(day: Day) -> Sitting { sitting_with(day, day.proxies()) }

test "a sitting is refused just if the model finds an invalid proxy, and for the first" (day: Day) {
  asked = day.asked_proxies()
  if asked.first_where(((who, holder)) => not day.allows(who, holder)) is some((first, _)) {
    member = Text(first.name)
    expect sitting_with(day, asked) fails InvalidProxy { member, has_several_holders: false }
  } else {
    expect sitting_with(day, asked).proxies.size == asked.size
  }
}

// A line of the register to be. Sorting the lines by `place` gives another order.
data Line { who: Member, holder: Member, place: u8 }

fn holders_of(who: Member, register: [(Member, Member)]) -> Set<Member> {
  Set.of(register.filter(line => line.0 == who).map(line => line.1))
}

fn Day.has_valid_proxy(self, who: Member, register: [(Member, Member)]) -> Bool {
  holders = holders_of(who, register)
  holders.size == 1 and holders.all(holder => @allows(who, holder))
}

test "a register is refused for the first member with an invalid proxy, or else kept whole" (
  day: Day,
  lines: List<Line>,
) {
  register = lines.map(line => (line.who, line.holder))
  if register.first_where(((who, _)) => not day.has_valid_proxy(who, register))
      is some((first, _)) {
    member = Text(first.name)
    has_several_holders = holders_of(first, register).size > 1
    expect sitting_with(day, register) fails InvalidProxy { member, has_several_holders }
  } else {
    expect Set.of(sitting_with(day, register).proxies.into_list())
      == Set.of(register.map(((who, holder)) => (Text(who.name), Text(holder.name))))
  }
}

// Returns none if the register is refused.
fn settle_with(drafts: [Draft], day: Day, lines: [Line]) -> Report? {
  sitting = sitting_with(day, lines.map(line => (line.who, line.holder))) catch InvalidProxy(_) {
    return none
  }

  paper_of(drafts, possible_plans_of(drafts)).settle_at(
    sitting,
    (member, question) => entry_of(drafts, day, member, question).vote,
    (member, question) => entry_of(drafts, day, member, question).is_eligible,
  )
}

test "the order of the register changes no result, nor whether it's accepted" (
  drafts: List<Draft>,
  day: Day,
  lines: List<Line>,
) {
  // Few drawn registers are accepted, so each is also tried with just the lines that could be.
  for register in [lines, lines.filter(line => day.allows(line.who, line.holder))] {
    expect settle_with(drafts, day, register)
      == settle_with(drafts, day, register.sorted_by(line => line.place))
  }
}

type LaterDays = List<Day> where it.size <= 5

test "each sitting's report is the model's, and only open questions are looked up again" (
  drafts: List<Draft>,
  first: Day,
  later: LaterDays,
) {
  plans = possible_plans_of(drafts)
  var report = paper_of(drafts, plans).settle_at(
    sitting_of(first),
    (member, question) => entry_of(drafts, first, member, question).vote,
    (member, question) => entry_of(drafts, first, member, question).is_eligible,
  )

  order = model_order(drafts, plans)
  var expected = Map<Text, Expected>()
  model_sitting(edit expected, drafts, plans, order, first)
  expect_report(report, expected, order)

  for day in later {
    report = report.resume(
      sitting_of(day),
      (member, question) => open_entry(expected, drafts, day, member, question).vote,
      (member, question) => open_entry(expected, drafts, day, member, question).is_eligible,
    )

    model_sitting(edit expected, drafts, plans, order, day)
    expect_report(report, expected, order)
  }
}

fn open_entry(
  earlier: Map<Text, Expected>,
  drafts: [Draft],
  day: Day,
  member: Str,
  question: Str,
) -> Entry {
  if not earlier[question].is_open() { panic("only open questions are looked up again") }
  entry_of(drafts, day, member, question)
}

// A vote that's recorded under an id which is like a question's, but isn't on the paper.
data Slip { who: Member, at: Few, vote: Vote }

// The day's records have every member's votes, whether or not they're on its roll.
fn records_of(drafts: [Draft], day: Day, slips: [Slip]) -> Map<(Text, Text), Vote> {
  var votes = Map.of(slips, slip => ((Text(slip.who.name), Text("{slip.at} ")), slip.vote))
  for who in Member.all {
    for at in 0..drafts.size {
      vote = entry_of(drafts, day, who.name, "{at}").vote else continue
      votes[(who.name, "{at}")] = vote
    }
  }

  votes
}

// Describes the votes that the model neither counts nor sets aside on the questions that it took.
fn model_missed(votes: Map<(Text, Text), Vote>, taken: Map<Text, Expected>) -> List<Text> {
  votes.filter_map(((member, question), vote) => {
    is_listed = taken.get(question) is some(expected)
      and (expected.counted.any(ballot => ballot.member == member)
        or expected.set_aside.any(entry => entry.member == member))
    if is_listed { none } else { "{question} {member} {vote.name}" }
  })
}

test "each recorded vote is counted or set aside, or else named by the check, and never both" (
  drafts: List<Draft>,
  first: Day,
  later: LaterDays,
  slips: List<Slip>,
) {
  plans = possible_plans_of(drafts)
  var report = paper_of(drafts, plans).settle_at(
    sitting_of(first),
    (member, question) => entry_of(drafts, first, member, question).vote,
    (member, question) => entry_of(drafts, first, member, question).is_eligible,
  )

  order = model_order(drafts, plans)
  var expected = Map<Text, Expected>()
  model_sitting(edit expected, drafts, plans, order, first)
  first_votes = records_of(drafts, first, slips)
  expect missed(report, first_votes) == model_missed(first_votes, expected)

  // The whole paper is handed out each day.
  for day in later {
    open = order.filter(id => expected[id].is_open())
    earlier = report
    report = earlier.resume(
      sitting_of(day),
      (member, question) => entry_of(drafts, day, member, question).vote,
      (member, question) => entry_of(drafts, day, member, question).is_eligible,
    )

    model_sitting(edit expected, drafts, plans, order, day)
    votes = records_of(drafts, day, slips)
    expect missed(report, votes, earlier)
      == model_missed(votes, expected.filter((id, _) => open.has(id)))
  }
}

test "the questions are settled in the model's order" (drafts: List<Draft>) {
  plans = possible_plans_of(drafts)
  expect paper_of(drafts, plans).questions.map(question => question.id)
    == model_order(drafts, plans)
}

test "a paper is refused just if the model finds impossible conditions, where they begin" (
  drafts: List<Draft>,
) {
  plans = plans_of(drafts)
  _ = paper_of(drafts, plans) catch :impossible_conditions(id, on) {
    at = id.to_int() else panic("only questions are named")
    expect model_clashes(plans, at).any(other => "{other}" == on)
    if plans[at].parent is some(parent) { expect model_clashes(plans, parent).is_empty() }
    return
  }

  for at in 0..plans.size { expect model_clashes(plans, at).is_empty() }
}
