// Compares the package with the model, on drawn inputs.

import divisions { InvalidProxy, Report, Sitting }
import ../helpers/reports { missed }
import ./inputs {
  Day, Draft, Entry, LaterDays, Line, Member, Slip, entry_of, paper_of, plans_of, possible_plans_of,
  records_of, sitting_of, sitting_under,
}
import ./model {
  Expected, model_clashes, model_may_hold, model_missed, model_order, model_refusal, model_sitting,
}

test "the questions are settled in the model's order" (drafts: List<Draft>) {
  plans = possible_plans_of(drafts)
  expect paper_of(drafts, plans).questions.map(question => question.id)
    == model_order(drafts, plans)
}

test "a paper is refused just if the model finds impossible conditions, where they begin" (
  drafts: List<Draft>,
) {
  plans = plans_of(drafts)
  _ = paper_of(drafts, plans) catch :impossible_conditions(id, on) {
    at = id.to_int() else panic("only questions are named")
    expect model_clashes(plans, at).any(other => "{other}" == on)
    if plans[at].parent is some(parent) { expect model_clashes(plans, parent).is_empty() }
    return
  }

  for at in 0..plans.size { expect model_clashes(plans, at).is_empty() }
}

test "a register is refused for the first member with an invalid proxy, or else kept whole" (
  day: Day,
) {
  // A whole drawn register is mostly refused for several holders, which would hide the other
  // faults, so each is also tried with one line for each member, and with just the valid ones.
  for register in [day.register, day.first_lines(), day.proxies()] {
    if model_refusal(day, register) is some(refusal) {
      InvalidProxy { member, has_several_holders } = refusal
      expect sitting_under(day, register) fails InvalidProxy { member, has_several_holders }
    } else {
      expect Set.of(sitting_under(day, register).proxies.into_list())
        == Set.of(register.map(line => (Text(line.who.name), Text(line.holder.name))))
    }
  }
}

// Every test below goes through these three, one for each of the package's calls. A closure can't
// be stored, so each call has to be given its lookups.
fn settle_plain_day(drafts: [Draft], day: Day) -> Report {
  paper_of(drafts, possible_plans_of(drafts)).settle(
    day.roll.map(member => Text(member.name)),
    (member, question) => entry_of(drafts, day, member, question).vote,
    (member, question) => entry_of(drafts, day, member, question).is_eligible,
  )
}

fn settle_day(drafts: [Draft], day: Day, sitting: Sitting) -> Report {
  paper_of(drafts, possible_plans_of(drafts)).settle_at(
    sitting,
    (member, question) => entry_of(drafts, day, member, question).vote,
    (member, question) => entry_of(drafts, day, member, question).is_eligible,
  )
}

fn resume_day(earlier: Report, expected: Map<Text, Expected>, drafts: [Draft], day: Day) -> Report {
  earlier.resume(
    sitting_of(day),
    (member, question) => open_entry(expected, drafts, day, member, question).vote,
    (member, question) => open_entry(expected, drafts, day, member, question).is_eligible,
  )
}

fn open_entry(
  earlier: Map<Text, Expected>,
  drafts: [Draft],
  day: Day,
  member: Str,
  question: Str,
) -> Entry {
  if not earlier[question].is_open() { panic("only open questions are looked up again") }
  entry_of(drafts, day, member, question)
}

fn expect_report(report: Report, expected: Map<Text, Expected>, order: [Text]) {
  expect report.totals() == order.filter_map(id => expected[id].total)
  expect report.lapsed() == order.filter_map(id => expected[id].lapse)
  expect report.held() == order.filter_map(id => expected[id].hold)
  expect report.set_aside() == order.flat_map(id => expected[id].set_aside)
  for id in order {
    division = report.get(id) else panic("each question has a result")
    expect division.question == id and division.outcome == expected[id].outcome
    expect division.counted == expected[id].counted
    expect division.set_aside == expected[id].set_aside
  }

  expect report.get("{order.size}") is none
}

test "the report is the model's, in the same order, however the paper is listed" (
  drafts: List<Draft>,
  roll: List<Member>,
) {
  plans = possible_plans_of(drafts)
  day = Day { roll }
  report = settle_plain_day(drafts, day)
  order = model_order(drafts, plans)
  var expected = Map<Text, Expected>()
  model_sitting(edit expected, drafts, plans, order, day)
  expect_report(report, expected, order)
}

test "each sitting's report is the model's, and only open questions are looked up again" (
  drafts: List<Draft>,
  first: Day,
  later: LaterDays,
) {
  plans = possible_plans_of(drafts)
  var report = settle_day(drafts, first, sitting_of(first))
  order = model_order(drafts, plans)
  var expected = Map<Text, Expected>()
  model_sitting(edit expected, drafts, plans, order, first)
  expect_report(report, expected, order)

  for day in later {
    report = resume_day(report, expected, drafts, day)
    model_sitting(edit expected, drafts, plans, order, day)
    expect_report(report, expected, order)
  }
}

test "each recorded vote is counted or set aside, or else named by the check, and never both" (
  drafts: List<Draft>,
  first: Day,
  later: LaterDays,
  slips: List<Slip>,
) {
  plans = possible_plans_of(drafts)
  var report = settle_day(drafts, first, sitting_of(first))
  order = model_order(drafts, plans)
  var expected = Map<Text, Expected>()
  model_sitting(edit expected, drafts, plans, order, first)
  first_votes = records_of(drafts, first, slips)
  expect missed(report, first_votes) == model_missed(first_votes, expected)

  // The whole paper is handed out each day.
  for day in later {
    open = order.filter(id => expected[id].is_open())
    earlier = report
    report = resume_day(earlier, expected, drafts, day)
    model_sitting(edit expected, drafts, plans, order, day)
    votes = records_of(drafts, day, slips)
    expect missed(report, votes, earlier)
      == model_missed(votes, expected.filter((id, _) => open.has(id)))
  }
}

// Returns none if the register is refused.
fn settle_under(drafts: [Draft], day: Day, register: [Line]) -> Report? {
  sitting = sitting_under(day, register) catch InvalidProxy(_) { return none }
  settle_day(drafts, day, sitting)
}

test "the order of the register changes no result, nor whether it's accepted" (
  drafts: List<Draft>,
  day: Day,
) {
  // Few drawn registers are accepted, so each is also tried with just the lines that could be.
  for register in [day.register, day.register.filter(line => model_may_hold(day, line))] {
    expect settle_under(drafts, day, register)
      == settle_under(drafts, day, register.sorted_by(line => line.place))
  }
}
