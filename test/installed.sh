#!/bin/sh
# Adds the package to a new program, as README.md says to, and tests what that program can print.
set -eu

package=$PWD
program=$(mktemp -d)
trap 'rm -rf "$program"' EXIT
cd "$program"

stet new . tool empty >/dev/null
stet add "$package" firm/disclaimers >/dev/null
echo '  may use Clock, tasks' >>package.stet

mkdir tests
sed 's|^import disclaimers|import firm/disclaimers|' "$package/tests/printing.tests" \
  >tests/printing.tests

stet test
