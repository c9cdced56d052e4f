# Notes

## Open questions about the spec
There are none.

## Rules that must always hold
1. No question is settled before every question that it depends on.
2. A question lapses exactly when one of its conditions, its own or taken on, isn't met. A lapse spreads in no other way.
3. A vote on a lapsed question is never added to any total, and each one appears in the set-aside record.
4. Each eligible member who voted is counted once on each question that's put, on the side that they chose.
5. An ineligible member is never counted.
6. Each question's ayes plus noes equals the number of counted votes on it.
7. Every question on the paper gets one result.
8. A paper with no fault is accepted, and the reason that's given for a refusal is true.
9. A lapse names just the dependencies that weren't met.
10. An amendment is settled before its parent, and lapses whenever its parent lapses.

## Other rules
- Question ids and members' names are compared exactly, so "Ann" and "ann" are two members.
- A question may name one parent, which it `amends`. Its result doesn't stop the parent being put.
- An amendment takes on each of its parent's dependencies but the `regardless` ones, including those that the parent took on, unless it already has the same one. A lapse names its own unmet dependencies first, then its parent's, and so on upward.
- A question waits for its dependencies, its own or taken on, and for its amendments. Those that it brings forward are taken in the paper's order, each after those that it waits for in turn.
- A paper is refused if a parent isn't on it, or if questions wait for each other in a circle.
- A paper is refused if a question's conditions on one other question, its own and taken on together, allow none of agreed, rejected and lapsed. The question that's named is one whose parent, if any, doesn't have this fault.
- A paper with several faults is refused for one of them: a repeated id first, then an unknown dependency or parent, then a circle, and impossible conditions last.
- A tie is rejected, even at 0 to 0. There's no quorum, and a chair's casting vote has to be recorded as a member's vote.
- An ineligible member's vote on a lapsed question is set aside once, with the lapse as its reason.
- Each lookup is asked at most once about a member and a question, and eligibility only if the member voted. A failed eligibility lookup stops the report even on a lapsed question.
- A report lists questions in the order that they were settled, and a question's votes in the order of the roll.
