// A slow model that's written from the spec, and shares no code with the package. It goes through
// the paper's conditions and order, the register of proxies, a sitting, and the missed votes.

import divisions {
  Ballot, Condition, Dependency, Hold, InvalidProxy, Lapse, Outcome, Reason, SetAside, Total, Vote,
}
import ./inputs { Day, Draft, Line, Member, Needs, Plan, entry_of, listing_of }

// A question's own dependencies, then those that it takes from its parent, and so on upward.
fn model_conditions(plans: [Plan], at: Int) -> List<(Int, Condition)> {
  var conditions = copy plans[at].links, above = plans[at].parent
  while above is some(parent) {
    for link in plans[parent].links {
      if link.1 != :regardless { conditions.push_unique(link) }
    }

    above = plans[parent].parent
  }

  conditions
}

fn results_that_make_moot(put: Condition) -> List<Outcome> {
  match put {
    :regardless => []
    :if_agreed => [:rejected, :lapsed]
    :if_rejected => [:agreed, :lapsed]
    :unless_agreed => [:agreed]
    :unless_rejected => [:rejected]
    :unless_lapsed => [:lapsed]
  }
}

// Returns each question on which this one's conditions allow no result at all.
pub fn model_clashes(plans: [Plan], at: Int) -> List<Int> {
  conditions = model_conditions(plans, at)
  conditions
    .map(((on, _)) => on)
    .filter(other => [Outcome.agreed, :rejected, :lapsed].all(outcome => {
      conditions.any(((on, put)) => on == other and results_that_make_moot(put).has(outcome))
    }))
}

// Adds a question to the order unless it's there, after each that it waits for, as they're listed.
fn bring_forward(edit order: List<Text>, listing: [Int], plans: [Plan], at: Int) {
  if order.has("{at}") { return }
  waited_for = model_conditions(plans, at).map(((on, _)) => on)
  for other in listing {
    if waited_for.has(other) or plans[other].parent == at {
      bring_forward(edit order, listing, plans, other)
    }
  }

  order.push("{at}")
}

pub fn model_order(drafts: [Draft], plans: [Plan]) -> List<Text> {
  listing = listing_of(drafts)
  var order = List<Text>()
  for at in listing { bring_forward(edit order, listing, plans, at) }
  order
}

// A proxy is between two different members of the roll, and the chair can't hold one.
pub fn model_may_hold(day: Day, line: Line) -> Bool {
  (who, holder) = (line.who, line.holder)
  who != holder and day.roll.has(who) and day.roll.has(holder) and day.chair_of() != holder
}

// Returns the refusal of the first line that's invalid, or whose member has several holders.
pub fn model_refusal(day: Day, register: [Line]) -> InvalidProxy? {
  for line in register {
    has_several_holders =
      register.any(other => other.who == line.who and other.holder != line.holder)
    if has_several_holders or not model_may_hold(day, line) {
      return InvalidProxy { member: line.who.name, has_several_holders }
    }
  }

  none
}

// What the report should say about one question.
pub data Expected {
  outcome: Outcome,
  total: Total? = none,
  lapse: Lapse? = none,
  hold: Hold? = none,
  counted: List<Ballot> = [],
  set_aside: List<SetAside> = [],
}

pub fn Expected.is_open(self) -> Bool { @outcome is :inquorate | :held }

// The members' own votes and the proxy votes, in the order of the roll.
fn model_ballots(drafts: [Draft], day: Day, question: Str) -> List<Ballot> {
  var ballots = List<Ballot>()
  for voter in Member.all {
    entry = entry_of(drafts, day, voter.name, question)
    vote = entry.vote else continue
    ballots.push(Ballot { member: voter.name, vote, is_eligible: entry.is_eligible })
    for line in day.proxies() {
      absent = entry_of(drafts, day, line.who.name, question)
      if line.holder == voter and entry.is_eligible and absent.vote is none {
        ballots.push(Ballot {
          member: line.who.name,
          vote,
          is_eligible: absent.is_eligible,
          cast_by: voter.name,
        })
      }
    }
  }

  var members = List<Member>()
  for member in day.roll { members.push_unique(member) }
  members.flat_map(who => ballots.filter(ballot => ballot.member == who.name))
}

fn model_set_aside(question: Str, ballot: Ballot, reason: Reason) -> SetAside {
  SetAside { question, member: ballot.member, vote: ballot.vote, reason, cast_by: ballot.cast_by }
}

fn model_not_put(question: Str, ballots: [Ballot], outcome: Outcome, reason: Reason) -> Expected {
  Expected { outcome, set_aside: ballots.map(ballot => model_set_aside(question, ballot, reason)) }
}

fn model_carries(needs: Needs?, ayes: Int, noes: Int) -> Bool {
  if ayes <= noes { return false }
  special = needs else return true
  if special.odds is some((a, n)) and ayes * n < noes * (a + 1) { return false }
  ayes >= special.ayes
}

fn model_put(question: Str, needs: Needs?, ballots: [Ballot], day: Day) -> Expected {
  chair = day.chair_of().map(who => Text(who.name))
  others = ballots.filter(ballot => ballot.is_eligible and chair != ballot.member)
  var ayes = others.count(ballot => ballot.vote == :aye)
  var noes = others.count(ballot => ballot.vote == :no)
  is_inquorate = others.size < day.quorum
  is_tied = ayes == noes

  var expected = Expected { outcome: :rejected }, has_casting_vote = false
  for ballot in ballots {
    (member, vote) = (ballot.member, ballot.vote)
    if not ballot.is_eligible {
      expected.set_aside.push(model_set_aside(question, ballot, :member_ineligible))
    } else if chair != member {
      expected.counted.push(ballot)
    } else if is_tied and not is_inquorate {
      expected.counted.push(ballot)
      has_casting_vote = true
      if vote == :aye { ayes += 1 } else { noes += 1 }
    } else {
      expected.set_aside.push(model_set_aside(question, ballot, :casting_vote_not_needed))
    }
  }

  is_agreed = not is_inquorate and model_carries(needs, ayes, noes)
  if is_inquorate { expected.outcome = :inquorate }
  if is_agreed { expected.outcome = :agreed }
  expected.total = Total { question, ayes, noes, is_agreed, is_inquorate, has_casting_vote }
  expected
}

// Brings what's expected of each question, by its id, up to the end of another sitting.
pub fn model_sitting(
  edit results: Map<Text, Expected>,
  drafts: [Draft],
  plans: [Plan],
  order: [Text],
  day: Day,
) {
  for at, draft in drafts {
    question = "{at}"
    if results.get(question) is some(earlier) and not earlier.is_open() { continue }

    conditions = model_conditions(plans, at).map(((on, put)) => Dependency { on: "{on}", put })
    amendments = List.filled_by(at, other => other).filter(other => plans[other].parent == at)
    waited_for = conditions.map(dependency => dependency.on) + amendments.map(other => "{other}")
    held_for = order.filter(id => waited_for.has(id) and results[id].is_open())
    unmet = conditions.filter(dependency => {
      results_that_make_moot(dependency.put).has(results[dependency.on].outcome)
    })

    ballots = model_ballots(drafts, day, question)
    results[question] = if not held_for.is_empty() {
      Expected {
        ..model_not_put(question, ballots, :held, :question_held),
        hold: Hold { question, held_for },
      }
    } else if not unmet.is_empty() {
      Expected {
        ..model_not_put(question, ballots, :lapsed, :question_lapsed),
        lapse: Lapse { question, unmet },
      }
    } else {
      model_put(question, draft.needs, ballots, day)
    }
  }
}

// Describes the votes that the model neither counts nor sets aside on the questions that it
// settled.
pub fn model_missed(votes: Map<(Text, Text), Vote>, settled: Map<Text, Expected>) -> List<Text> {
  votes.filter_map(((member, question), vote) => {
    is_listed = settled.get(question) is some(expected)
      and (expected.counted.any(ballot => ballot.member == member)
        or expected.set_aside.any(entry => entry.member == member))
    if is_listed { none } else { "{question} {member} {vote.name}" }
  })
}
