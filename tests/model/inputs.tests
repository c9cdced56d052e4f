// The inputs that are drawn, and how they become papers, sittings and records. The model is asked
// which links and proxies would be refused, so that those can be left out.

import divisions { Condition, Dependency, Paper, Proxy, Question, Share, Sitting, Vote }
import ./model { model_clashes, model_may_hold }

// With so few members, a roll often repeats one, or leaves one out.
pub type Member = ann | bob | cat | dan

pub data Entry { vote: Vote?, is_eligible: Bool }

// Enough to be out of reach, with four members.
pub type Few = Int where 0 <= it <= 4

// Odds of (a, n) ask for a + 1 ayes to every n noes, which is always a valid share.
pub data Needs { ayes: Few, odds: (Few, Few)? }

// A question to be. Its id is its position. It only amends one that's after it, and only waits for
// those before it, so there's no circle. The paper lists the questions by `place`.
pub data Draft {
  place: u8,
  parent: u8?,
  links: List<(u8, Condition)>,
  needs: Needs?,
  entries: [Entry; 4],
}

// A draft whose picks have been turned into positions.
pub data Plan { parent: Int?, links: List<(Int, Condition)> }

pub fn plans_of(drafts: [Draft]) -> List<Plan> {
  // The first of each question and all the amendments under it, which its conditions have to
  // precede.
  var firsts = List.filled_by(drafts.size, at => at), plans = List<Plan>()
  for at, draft in drafts {
    var plan = Plan { parent: none, links: [] }
    for (pick, put) in draft.links {
      count = if put == :regardless { at } else { firsts[at] }
      if count > 0 { plan.links.push((Int(pick) % count, put)) }
    }

    if draft.parent is some(pick) and at + 1 < drafts.size {
      parent = at + 1 + Int(pick) % (drafts.size - at - 1)
      plan.parent = parent
      firsts[parent] = min(firsts[parent], firsts[at])
    }

    plans.push(plan)
  }

  plans
}

// Leaves out just the links that would get the paper refused, starting with the parents'.
pub fn possible_plans_of(drafts: [Draft]) -> List<Plan> {
  var plans = plans_of(drafts)
  for at in reverse 0..plans.size {
    for link in replace(edit plans[at].links, []) {
      plans[at].links.push(link)
      if not model_clashes(plans, at).is_empty() { _ = plans[at].links.pop() }
    }
  }

  plans
}

pub fn listing_of(drafts: [Draft]) -> List<Int> {
  List.filled_by(drafts.size, at => at).sorted_by(at => drafts[at].place)
}

pub fn paper_of(drafts: [Draft], plans: [Plan]) -> Paper {
  Paper.load(listing_of(drafts).map(at => Question {
    id: "{at}",
    depends_on: plans[at].links.map(((on, put)) => Dependency { on: "{on}", put }),
    amends: plans[at].parent.map(parent => Text("{parent}")),
    least_ayes: drafts[at].needs?.ayes else 0,
    least_share: drafts[at].needs?.odds.map(((ayes, noes)) => Share {
      ayes: ayes + 1,
      of: ayes + 1 + noes,
    }),
  }))
}

// A line of the register to be. Sorting the lines by `place` gives another order.
pub data Line { who: Member, holder: Member, place: u8 }

// A sitting to be. The chair is picked from the roll, and `entries` replaces the first drafts'
// votes. Its register may have any fault.
pub data Day {
  roll: List<Member>,
  quorum: Few = 0,
  chair: u8? = none,
  register: List<Line> = [],
  entries: List<[Entry; 4]> = [],
}

pub type LaterDays = List<Day> where it.size <= 5

pub fn Day.chair_of(self) -> Member? {
  pick = try @chair
  if @roll.is_empty() { none } else { @roll[Int(pick) % @roll.size] }
}

// Each member's first line, so that nobody has several holders.
pub fn Day.first_lines(self) -> List<Line> {
  var lines = List<Line>()
  for line in @register {
    if not lines.any(other => other.who == line.who) { lines.push(line) }
  }

  lines
}

// The lines that the day's own sitting is given, which it has to accept.
pub fn Day.proxies(self) -> List<Line> { @first_lines().filter(line => model_may_hold(self, line)) }

pub fn sitting_under(day: Day, register: [Line]) -> Sitting {
  Sitting(
    day.roll.map(member => Text(member.name)),
    day.quorum,
    day.chair_of().map(who => Text(who.name)),
  ).with_proxies(register.map(line => Proxy { member: line.who.name, holder: line.holder.name }))
}

pub fn sitting_of(day: Day) -> Sitting { sitting_under(day, day.proxies()) }

pub fn entry_of(drafts: [Draft], day: Day, member: Str, question: Str) -> Entry {
  who = Member.from_name(member) else panic("only members are looked up")
  at = question.to_int() else panic("only questions are looked up")
  (day.entries.get(at) else drafts[at].entries)[Int(who)]
}

// A vote that's recorded under an id which is like a question's, but isn't on the paper.
pub data Slip { who: Member, at: Few, vote: Vote }

// The day's records have every member's votes, whether or not they're on its roll.
pub fn records_of(drafts: [Draft], day: Day, slips: [Slip]) -> Map<(Text, Text), Vote> {
  var votes = Map.of(slips, slip => ((Text(slip.who.name), Text("{slip.at} ")), slip.vote))
  for who in Member.all {
    for at in 0..drafts.size {
      vote = entry_of(drafts, day, who.name, "{at}").vote else continue
      votes[(who.name, "{at}")] = vote
    }
  }

  votes
}
