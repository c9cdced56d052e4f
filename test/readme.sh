#!/bin/sh
# Each whole program in README.md has to run as it's written, in a project that adds this package,
# and print what's shown below it.
set -eu
folder=$(mktemp -d)
trap 'rm -rf "$folder"' EXIT

# Writes each program to N.stet, and the indented lines that follow it to N.out.
awk -v folder="$folder" '
  /^import clerks/ { name = folder "/" (++count); part = "code" }
  part == "code" && /^```/ { part = "output"; next }
  part == "code" { print > (name ".stet") }
  part == "output" && /^    / { print substr($0, 5) > (name ".out") }
  part == "output" && /^[^ ]/ { part = "" }
' README.md

# The restart has to be the one that demo/restart.tests tests.
sed '1d; s|^import divisions|import clerks/divisions|' demo/restart.stet |
  diff - "$(grep -l '^fn restart' "$folder"/*.stet)"

mkdir "$folder/divisions"
cp -R ./*.stet terms "$folder/divisions"
cd "$folder"
stet new office tool empty > /dev/null
cd office
stet add ../divisions clerks/divisions > /dev/null

for program in ../*.stet; do
  cp "$program" src/main.stet
  stet run src/main.stet > ../printed
  diff "${program%.stet}.out" ../printed
done
