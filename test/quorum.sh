#!/bin/sh
# The compiler has to refuse a later sitting that states no quorum, and accept one that states 0.
set -eu
mkdir -p tmp
folder=$(mktemp -d tmp/quorum.XXXXXX)
trap 'rm -rf "$folder"' EXIT

# Checks a program that leaves A inquorate and its fallback held, and resumes at this sitting.
check() {
  cat > "$folder/office.stet" <<END
import divisions { Dependency, Paper, Question, Sitting, Vote }

fn main() {
  roll: List<Text> = ["Ann", "Bob", "Cat", "Dan", "Eve"]
  fallback = Question { id: "B", depends_on: [Dependency { on: "A", put: :if_rejected }] }
  first = Paper.load([Question { id: "A" }, fallback]).settle_at(
    Sitting(roll, quorum: 3),
    (member, question) => if member == "Ann" and question == "A" { Vote.aye } else { none },
    (_, _) => true,
  )

  _ = first.resume(
    $1,
    (member, question) => if member == "Ann" and question == "B" { Vote.aye } else { none },
    (_, _) => true,
  )
}
END
  stet check "$folder/office.stet" > "$folder/log" 2>&1
}

# Takes the error's code, and then the sitting.
expect_refusal() {
  if check "$2" || ! grep -q "error: $1" "$folder/log"; then
    echo "resuming at $2 wasn't refused with $1"
    cat "$folder/log"
    exit 1
  fi
}

check 'Sitting(roll, quorum: 0)' || { cat "$folder/log"; exit 1; }
expect_refusal arg-count 'Sitting(roll)'
expect_refusal arg-count 'Sitting(roll, chair: "Eve")'
expect_refusal arg-count 'Sitting(roll).with_proxies([])'
expect_refusal type-mismatch 'Sitting(roll, quorum: none)'
expect_refusal type-mismatch 'roll'
expect_refusal not-public 'Sitting.plain(roll)'
expect_refusal private-field 'Sitting { roll }'
