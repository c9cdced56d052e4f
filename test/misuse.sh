#!/bin/sh
# The compiler has to refuse a lookup that changes the office's records, and accept one that reads.
. test/helpers/compile.sh

# Prints a program whose two lookups evaluate these expressions.
program() {
  cat <<END
import divisions { Paper, Question, Vote }

port Register {
  vote_of(member: Str) readonly -> Vote?
  remove_vote(member: Str) -> Vote?
}

type Ledger { votes: Map<Text, Vote> = Map() }

Ledger is Register {
  fn vote_of(self, member: Str) -> Vote? { @votes.get(member) }
  fn remove_vote(edit self, member: Str) -> Vote? { @votes.swap_remove(member) }
}

fn main() {
  var eligible = Map<Text, Bool>()
  eligible["ann"] = true
  with Register = Ledger {} {
    _ = Paper.load([Question { id: "q" }]).settle(["ann"], (member, _) => $1, (member, _) => $2)
  }
}
END
}

expect_accepted 'Register.vote_of(member)' 'eligible.has(member)'
expect_refused effect-not-allowed 'Register.remove_vote(member)' 'eligible.has(member)'
expect_refused capture-edited 'Register.vote_of(member)' 'eligible.swap_remove(member) else false'
