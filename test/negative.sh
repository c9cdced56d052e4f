#!/bin/sh
# The compiler has to refuse a negative quorum or number of ayes, and accept a zero.
set -eu
mkdir -p tmp
folder=$(mktemp -d tmp/negative.XXXXXX)
trap 'rm -rf "$folder"' EXIT

# Checks a program with this quorum and this least number of ayes.
check() {
  cat > "$folder/office.stet" <<END
import divisions { Paper, Question, Sitting, Vote }

fn main() {
  paper = Paper.load([Question { id: "q", least_ayes: $2 }])
  _ = paper.settle_at(Sitting(["ann"], quorum: $1), (_, _) => Vote.aye, (_, _) => true)
}
END
  stet check "$folder/office.stet" > "$folder/log" 2>&1
}

expect_refusal() {
  if check "$1" "$2" || ! grep -q "error: literal-range" "$folder/log"; then
    echo "a quorum of $1 and $2 ayes weren't refused"
    cat "$folder/log"
    exit 1
  fi
}

check 0 0 || { cat "$folder/log"; exit 1; }
expect_refusal -1 0
expect_refusal 0 -1
