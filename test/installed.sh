#!/bin/sh
# Adds the package to a new program, as README.md says to, and tests what that program can print.
set -eu

package=$PWD
program=$(mktemp -d)
trap 'rm -rf "$program"' EXIT
cd "$program"

stet new . tool empty >/dev/null
stet add "$package" firm/disclaimers >/dev/null
echo '  may use Clock, tasks' >>package.stet

mkdir tests
sed 's|^import disclaimers|import firm/disclaimers|' "$package/tests/printing.tests" \
  >tests/printing.tests

# Prints the code of README.md's nth example.
example() {
  awk -v n="$1" '/^```/ { inside = /stet/ && ++seen == n; next } inside' "$package/README.md"
}

# An example with no main goes after the lines of the first that enter the estate.
as_program() {
  if example "$1" | grep -q '^fn main'; then
    example "$1"
  else
    example 1 | sed '/var estate = /q'
    example "$1" | sed 's/^./  &/'
    echo '}'
  fi
}

# The comment beside a print shows its line, or a loop's lines with commas between them.
shown_lines() {
  example "$1" | sed -n 's|.*Console\.print(.*)  // \(.*\)|"\1",|p' | sed 's/, /", "/g' | tr -d '\n'
}

# A test's clock is long before the examples' deadlines, so no reminder is due.
for n in $(seq "$(grep -c '^```stet' "$package/README.md")"); do
  as_program "$n" >"src/example_$n.stet"
  cat >"src/example_$n.tests" <<END
test "README.md's example $n prints what it shows" {
  expect main() == 0
  expect Console.print.calls.map(call => call.args.t) == [$(shown_lines "$n")]
}
END
  stet build "src/example_$n.stet" --dev -o "tmp/example_$n"
done

stet test
