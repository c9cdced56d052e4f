#!/bin/sh
# The compiler has to refuse a later sitting that states no quorum, and accept one that states 0.
. test/helpers/compile.sh

# Prints a program that leaves A inquorate and its fallback held, and resumes at this sitting.
program() {
  cat <<END
import divisions { Dependency, Paper, Question, Sitting, Vote }

fn main() {
  roll: List<Text> = ["Ann", "Bob", "Cat", "Dan", "Eve"]
  fallback = Question { id: "B", depends_on: [Dependency { on: "A", put: :if_rejected }] }
  first = Paper.load([Question { id: "A" }, fallback]).settle_at(
    Sitting(roll, quorum: 3),
    (member, question) => if member == "Ann" and question == "A" { Vote.aye } else { none },
    (_, _) => true,
  )

  _ = first.resume(
    $1,
    (member, question) => if member == "Ann" and question == "B" { Vote.aye } else { none },
    (_, _) => true,
  )
}
END
}

expect_accepted 'Sitting(roll, quorum: 0)'
expect_refused arg-count 'Sitting(roll)'
expect_refused arg-count 'Sitting(roll, chair: "Eve")'
expect_refused arg-count 'Sitting(roll).with_proxies([])'
expect_refused type-mismatch 'Sitting(roll, quorum: none)'
expect_refused type-mismatch 'roll'
expect_refused not-public 'Sitting.plain(roll)'
expect_refused private-field 'Sitting { roll }'
