# Notes

## Open questions about the spec
None.

## Rules that must always hold
1. No question is settled before every question that it depends on, and none is final while one that it waits for is open.
2. A question is held exactly when one that it waits for is open. Otherwise it lapses exactly when one of its conditions, its own or taken on, isn't met. A lapse spreads in no other way.
3. A vote on a lapsed or held question is never added to any total, and each one that's looked up appears in that sitting's set-aside record. Rule 17 covers the others, such as one on a question that had already lapsed.
4. Each eligible member who voted, other than the chair, is counted once on each question that's put, on the side that they chose. So is one for whom a proxy vote is cast, on their holder's side.
5. An ineligible member is never counted, even by proxy.
6. Each question's ayes plus noes equals the number of counted votes on it.
7. Every question on the paper gets one result in each report.
8. A paper with no fault is accepted, and the reason that's given for a refusal is true.
9. A lapse names just the dependencies that weren't met, and a hold just the open questions that it directly waits for.
10. An amendment is settled before its parent, and lapses whenever its parent lapses.
11. Resuming never changes a final result.
12. A question is agreed exactly when it's put and has its quorum and its majority.
13. Each vote that's looked up or cast by proxy is counted once or set aside with a true reason, and the chair's is counted only to break a tie.
14. Each proxy vote in a report is the very vote that its holder recorded on that question, and names that holder.
15. A sitting with no proxies has no proxy votes, and looks up nothing for them.
16. A later sitting never decides a question by a quorum that the office didn't state.
17. Each vote in a sitting's records is either counted or set aside at that sitting, or else named by the check for missed votes, and never both.
18. The order of the register of proxies changes no result, nor whether it's accepted.

## Other rules
- Question ids and members' names are compared exactly, so "Ann" and "ann" are two members. That goes for the chair and for proxies too.
- A question may name one parent, which it `amends`. Its final result doesn't stop the parent being put.
- An amendment takes on each of its parent's dependencies but the `regardless` ones, including those that the parent took on, unless it already has the same one. A lapse names its own unmet dependencies first, then its parent's, and so on upward.
- A question waits for its dependencies, its own or taken on, and for its amendments. Those that it brings forward are taken in the paper's order, each after those that it waits for in turn.
- A paper is refused if a parent isn't on it, or if questions wait for each other in a circle.
- A paper is refused if a question's conditions on one other question, its own and taken on together, allow none of agreed, rejected and lapsed. The question that's named is one whose parent, if any, doesn't have this fault.
- A paper is refused unless each share a/b has 0 < a ≤ b. A negative quorum or number of ayes can't be written.
- A paper with several faults is refused for one of them: a repeated id first, then an invalid share, then an unknown dependency or parent, then a circle, and impossible conditions last.
- A majority is more ayes than noes, and any least number of ayes and least share that the question itself names, all judged after any casting vote. A tie with no casting vote is rejected, even at 0 to 0.
- A question that's put is inquorate if fewer votes are counted than the quorum, leaving out the chair's. Its totals are still published.
- An eligible chair's vote is counted just if the question is put, has its quorum and is tied without it, even at 0 to 0. A chair who isn't on the roll is refused before anything is looked up.
- A member has at most one holder in a sitting's register, where the same line twice is one proxy, and a holder may hold several proxies. The two must be different people on the roll, and the holder can't be the chair. Otherwise the sitting is refused before anything is looked up, naming whichever such member first appears as a line's member. If they have several holders, that's the reason given, whatever else is wrong. A chair who isn't on the roll is reported before any of this.
- A proxy vote is cast just if the member recorded no vote on the question, and their holder recorded one and is eligible on it. That goes for a lapsed or held question too. A proxy isn't passed on.
- A proxy vote is listed in the member's name, at their place on the roll. It's counted or set aside as their own would be, so it counts toward the quorum, a tie and a special majority. So too, it's set aside if the member is ineligible, and one that's cast for the chair is counted only to break a tie.
- Agreed, rejected and lapsed are final, and inquorate and held are open. A hold lists the open questions once each, in the report's order.
- A vote is set aside once, for the first reason that applies: the hold or the lapse, then ineligibility, and then that the chair's vote wasn't needed.
- Resuming looks up nothing about a final question, and takes each open one afresh, by that day's votes, roll, quorum, chair and proxies alone.
- At a sitting, each lookup is asked at most once about a member and a question, and eligibility only if the member voted or a proxy vote is cast for them. A failed eligibility lookup stops the report even on a lapsed or held question.
- A recorded vote is missed unless it's listed as that member's own, on the side that was recorded. A proxy vote in their name doesn't stand for it.
- A report lists questions in the order that they were settled, which resuming doesn't change, and a question's votes in the order of the roll of the sitting that took it.
