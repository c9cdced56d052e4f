#!/bin/sh
# The compiler has to refuse a lookup that changes the office's records, and accept one that reads.
set -eu
mkdir -p tmp
folder=$(mktemp -d tmp/misuse.XXXXXX)
trap 'rm -rf "$folder"' EXIT

# Checks a program whose two lookups evaluate these expressions.
check() {
  cat > "$folder/office.stet" <<END
import divisions { Paper, Question, Vote }

port Register {
  vote_of(member: Str) readonly -> Vote?
  remove_vote(member: Str) -> Vote?
}

type Ledger { votes: Map<Text, Vote> = Map() }

Ledger is Register {
  fn vote_of(self, member: Str) -> Vote? { @votes.get(member) }
  fn remove_vote(edit self, member: Str) -> Vote? { @votes.swap_remove(member) }
}

fn main() {
  var eligible = Map<Text, Bool>()
  eligible["ann"] = true
  with Register = Ledger {} {
    _ = Paper.load([Question { id: "q" }]).settle(["ann"], (member, _) => $1, (member, _) => $2)
  }
}
END
  stet check "$folder/office.stet" > "$folder/log" 2>&1
}

# Takes the error's code, and then the two lookups.
expect_refusal() {
  if check "$2" "$3" || ! grep -q "error: $1" "$folder/log"; then
    echo "the lookups $2 and $3 weren't refused with $1"
    cat "$folder/log"
    exit 1
  fi
}

check 'Register.vote_of(member)' 'eligible.has(member)' || { cat "$folder/log"; exit 1; }
expect_refusal effect-not-allowed 'Register.remove_vote(member)' 'eligible.has(member)'
expect_refusal capture-edited 'Register.vote_of(member)' 'eligible.swap_remove(member) else false'
