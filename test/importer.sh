#!/bin/sh
# Adds this package to a new project, and proves and runs README.md's examples there. The package's
# own tests and proofs pass even if one of its imports or proofs only works from inside it.
. test/support/steps.sh

package=$PWD

# Prints one of README.md's blocks of code, counting from 1.
block() { awk -v wanted="$1" '/^```/ { fences++; next } fences == 2 * wanted - 1' "$package/README.md"; }

stet new "$work" tool empty
cd "$work"
stet add "$package" local/readlevels

# There are three examples, and each is followed by what it prints.
test "$(grep -c '^```' "$package/README.md")" -eq 12
for example in 1 3 5; do
  block "$example" > src/main.stet
  block "$((example + 1))" > expected.txt
  stet prove
  stet run src/main.stet > printed.txt
  grep -q 'intact: true' expected.txt
  diff expected.txt printed.txt
done
