// A clerk's office takes two sittings to finish a paper, and prints what it would publish.
import divisions { Dependency, Paper, Question, Report, Share, Sitting, Vote }

// The questions as they're printed on the ballot paper.
fn ballot_paper() -> Paper {
  Paper.load([
    Question { id: "Main question", least_share: Share { ayes: 2, of: 3 } },
    // This leaves out the motion's last sentence.
    Question { id: "Amendment 1", amends: "Main question" },
    // This rewords that sentence, so it needs it to be still there.
    Question {
      id: "Amendment 2",
      amends: "Main question",
      depends_on: [Dependency { on: "Amendment 1", put: :unless_agreed }],
    },
    // This changes the new wording, and falls with it.
    Question { id: "Amendment 2a", amends: "Amendment 2" },
    Question { id: "Adjournment" },
  ])
}

data Member { is_suspended: Bool = false, votes: Map<Text, Vote> }

// Diaz is suspended and Evans is in the chair, so only two votes on Amendment 1 count.
fn mondays_records() -> Map<Text, Member> {
  Map.of_pairs([
    ("Adams", Member { votes: Map.of_pairs([("Amendment 1", :aye), ("Adjournment", :aye)]) }),
    ("Bose", Member { votes: Map.of_pairs([("Amendment 1", :aye), ("Adjournment", :aye)]) }),
    ("Clark", Member { votes: Map.of_pairs([("Main question", :no), ("Adjournment", :no)]) }),
    ("Diaz", Member { is_suspended: true, votes: Map.of_pairs([("Amendment 1", :no)]) }),
    ("Evans", Member { votes: Map.of_pairs([("Amendment 1", :aye)]) }),
  ])
}

// Diaz is back, and Amendment 1 is tied until the chair's vote.
fn tuesdays_records() -> Map<Text, Member> {
  Map.of_pairs([
    ("Adams", Member { votes: Map.of_pairs([("Amendment 1", :aye), ("Main question", :aye)]) }),
    ("Bose", Member { votes: Map.of_pairs([("Amendment 1", :aye), ("Main question", :aye)]) }),
    ("Clark", Member { votes: Map.of_pairs([("Amendment 1", :no), ("Main question", :no)]) }),
    ("Diaz", Member { votes: Map.of_pairs([("Amendment 1", :no), ("Amendment 2", :aye)]) }),
    ("Evans", Member { votes: Map.of_pairs([("Amendment 1", :aye)]) }),
  ])
}

fn print_report(day: Str, report: Report) {
  Console.print("== {day} ==")
  Console.print("Totals")
  for total in report.totals() {
    decision = if total.is_agreed {
      "agreed"
    } else if total.is_inquorate {
      "inquorate"
    } else {
      "rejected"
    }

    casting = if total.has_casting_vote { ", with a casting vote" } else { "" }
    Console.print("  {total.question}: ayes {total.ayes}, noes {total.noes}, {decision}{casting}")
  }

  Console.print("Lapsed")
  for lapse in report.lapsed() {
    causes = lapse.unmet.map(dependency => dependency.on)
    Console.print("  {lapse.question}, after {causes.join(" and ")}")
  }

  Console.print("Held")
  for hold in report.held() {
    Console.print("  {hold.question}, for {hold.held_for.join(" and ")}")
  }

  Console.print("Set aside")
  for entry in report.set_aside() {
    reason = match entry.reason {
      :question_lapsed => "the question lapsed"
      :member_ineligible => "the member was ineligible"
      :question_held => "the question was held"
      :casting_vote_not_needed => "no casting vote was needed"
    }

    Console.print("  {entry.question}: {entry.member} voted {entry.vote.name}, but {reason}")
  }
}

fn main() {
  monday = mondays_records()
  first = ballot_paper().settle_at(
    Sitting(monday.keys(), quorum: 3, chair: "Evans"),
    vote_of: (member, question) => monday[member].votes.get(question),
    is_eligible: (member, _) => not monday[member].is_suspended,
  )

  print_report("Monday", first)

  tuesday = tuesdays_records()
  second = first.resume(
    Sitting(tuesday.keys(), quorum: 3, chair: "Evans"),
    vote_of: (member, question) => tuesday[member].votes.get(question),
    is_eligible: (member, _) => not tuesday[member].is_suspended,
  )

  print_report("Tuesday", second)
}
