#!/bin/sh
# The compiler has to refuse a negative quorum or number of ayes, and accept a zero.
. test/helpers/compile.sh

# Prints a program with this quorum and this least number of ayes.
program() {
  cat <<END
import divisions { Paper, Question, Sitting, Vote }

fn main() {
  paper = Paper.load([Question { id: "q", least_ayes: $2 }])
  _ = paper.settle_at(Sitting(["ann"], quorum: $1), (_, _) => Vote.aye, (_, _) => true)
}
END
}

expect_accepted 0 0
expect_refused literal-range -1 0
expect_refused literal-range 0 -1
