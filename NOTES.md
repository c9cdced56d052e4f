# Notes

## Open questions about the spec
- **What does a tie decide?** The spec doesn't say. A question is agreed only if it has more ayes than noes, so a tie is rejected, and so is a question with no counted votes. There's no quorum. A chair's casting vote has to be recorded as a member's vote.
- **Does a lapse spread to the questions that depend on the lapsed one?** Only where the paper says so, since a main question is still put when an amendment to it lapses. Each dependency has a condition that says which results make its question moot.
- **Who are the members?** A lookup can't list them, so the office also passes a roll. A vote by someone who isn't on it is never seen, and so is neither counted nor set aside. Nothing warns of that, though it can change a result, and with an empty roll every question that's put is rejected. To catch it, the office would have to list its recorded votes, or say how many there are.
- **Should an amendment to an amendment lapse with its parent?** It's settled first, so it can't depend on its parent: that's a circle. It lapses only if the paper repeats the parent's conditions on it, and otherwise it's put and its totals are published. The alternative is a way to name a parent, whose conditions it would inherit.
- **Should a failed eligibility lookup on a lapsed question stop the report?** It does, although the answer wouldn't be used. The alternative is not to ask, which matters if the office keeps no eligibility for moot questions.
- **Should a paper be refused if a question on it can never be put?** It's accepted. A question needs all of its conditions to be met, so one with both `:if_agreed` and `:if_rejected` on the same question always lapses. There's also no way to say "put if either A or B is agreed".
- **In what order are questions settled, when one brings several forward?** The spec only asks that they come before it. They're settled in the order that it names them, and not in the paper's: main, A, B, where main depends on B and then A, is settled B, A, main. No result depends on this, but the report's order does.

## Rules that must always hold
1. No question is settled before every question that it depends on.
2. A question lapses exactly when an earlier result has made it moot.
3. A vote on a lapsed question is never added to any total, and each one appears in the set-aside record.
4. Each eligible member who voted is counted once on each question that's put, on the side that they chose.
5. An ineligible member is never counted.
6. Each question's ayes plus noes equals the number of counted votes on it.
7. Every question on the paper gets one result.
8. A paper with no fault is accepted, and the reason that's given for a refusal is true.
9. A lapse names just the dependencies that weren't met.

## Other rules
- Question ids and members' names are compared exactly, so "Ann" and "ann" are two members.
- An ineligible member's vote on a lapsed question is set aside once, with the lapse as its reason.
- Each lookup is asked at most once about a member and a question, and eligibility only if the member voted.
- A report lists questions in the order that they were settled, and a question's votes in the order of the roll.
- A paper with several faults is refused for one of them: a repeated id before an unknown dependency, and either before a circle.
