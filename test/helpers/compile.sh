# Shared by the scripts that test what the compiler refuses. Each of them defines `program`, which
# prints an office's program with its arguments filled in.
set -eu
mkdir -p tmp
folder=$(mktemp -d tmp/compile.XXXXXX)
trap 'rm -rf "$folder"' EXIT

check() {
  program "$@" > "$folder/office.stet"
  stet check "$folder/office.stet" > "$folder/log" 2>&1
}

fail_with() {
  echo "$1"
  cat "$folder/log"
  exit 1
}

# Takes the program's arguments.
expect_accepted() {
  check "$@" || fail_with "the program with $* wasn't accepted"
}

# Takes the error's code, and then the program's arguments.
expect_refused() {
  code=$1
  shift
  if check "$@" || ! grep -q "error: $code" "$folder/log"; then
    fail_with "the program with $* wasn't refused with $code"
  fi
}
