# What the scripts here share. Each runs in an empty folder, with the built program in $PROGRAM.
# This file has no #! line, so it isn't run as a test.
set -eu
example=$(dirname "$0")/../example

# A failed expectation is printed under the name of its case. The other cases are still tried, and
# the script fails when it ends.
case_name=$(basename "$0")
failures=0
trap '[ "$failures" = 0 ] || exit 1' EXIT

begin_case() { case_name=$1; }

fail() {
  echo "$case_name: $1"
  failures=$((failures + 1))
}

# Takes an exit code and a command. Runs the command, saves what it prints in the files out and err
# and its CPU time in the file cpu, and checks its exit code.
expect_exit() {
  expected_code=$1
  shift
  code=0
  ("$@" > out 2> err || code=$?; times > cpu; exit "$code") || code=$?
  [ "$code" = "$expected_code" ] \
    || fail "$*: expected exit code $expected_code, but got $code: $(cat err)"
}

# Takes a number of seconds and a command, which is killed if it uses more CPU time than that.
within() (
  ulimit -t "$1"
  shift
  exec "$@"
)

# Prints $1 times the CPU time of the last expect_exit, in whole seconds rounded up.
#
# The second line from `times` is the user and system time of the shell's children, as in
# "0m1.25s 0m0.03s". Splitting it at each m, s and space puts the minutes in fields 1 and 4, and the
# seconds in fields 2 and 5.
cpu_seconds_times() {
  awk -F '[ms ]' -v factor="$1" \
    'NR == 2 { print int((($1 + $4) * 60 + $2 + $5) * factor) + 1 }' cpu
}

# Takes a file, and text that must be in it.
expect_text() {
  grep -qF -- "$2" "$1" || fail "expected '$2' in $1, which begins: $(head -5 "$1")"
}
