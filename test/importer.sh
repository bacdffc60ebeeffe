#!/bin/sh
# Uses the package from another project, as README.md says to. The other tests are inside the
# package, where the compiler allows things that it refuses to a user.
set -eu

package=$PWD
project=$(mktemp -d)
trap 'rm -rf "$project"' EXIT
cd "$project"
stet new . tool empty
stet add "$package" lab/sigfig

# Whatever the tests in tests/ do with a figure, a user can do too.
mkdir -p tests
for file in "$package"/tests/*.tests; do
  sed 's|^import sigfig|import lab/sigfig|' "$file" > "tests/$(basename "$file")"
done

stet test

# README.md's blocks of code come in pairs: a program, and then what it prints.
readme_block() {
  awk -v wanted="$1" '/^```/ { fences += 1; next } fences == 2 * wanted - 1' "$package/README.md"
}

fences=$(grep -c '^```' "$package/README.md")
for block in $(seq 1 2 $((fences / 2))); do
  readme_block "$block" > src/main.stet
  stet run src/main.stet > printed.txt
  readme_block $((block + 1)) | diff - printed.txt
done
