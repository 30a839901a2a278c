#!/bin/sh
# Adds the package to a new program, as a user would. Stet proves things differently there than it
# does for the programs in this folder, so they can't show what an importer is able to rely on.
set -eu

package=$PWD
work=$(mktemp -d)
trap 'rm -rf "$work"' EXIT

stet new "$work/user" tool empty
cd "$work/user"

echo "Adding it gives no warning about panics, or about loops that may not terminate"
stet add "$package" you/nearpair > "$work/added" 2>&1 || { cat "$work/added"; exit 1; }
if grep -e panic -e terminate "$work/added"; then exit 1; fi

# Prints README.md's code block of this language and number.
readme_block() {
  awk -v fence='```'"$1" -v wanted="$2" '
    /^```/ { inside = $0 == fence && ++seen == wanted; next }
    inside { print }
  ' "$package/README.md"
}

echo "README.md's examples print what it says, in a program that has to prove its indexes"
for number in 1 2 3; do
  readme_block stet $number |
    awk '{ print } /^import / { print "\nmust only panic explicitly" }' > src/main.stet
  stet prove
  stet run > "$work/printed"
  readme_block text $number | diff -u - "$work/printed"
done

# Proves importer/NAME.stet.txt as the user's program, and runs it with the other arguments. It has
# to print what's in importer/NAME.expected. The names end in .txt so that Stet doesn't take those
# programs for the package's own.
check_program() {
  program=$package/test/importer/$1
  shift
  cp "$program.stet.txt" src/main.stet
  stet prove
  stet run -- "$@" > "$work/printed"
  diff -u "$program.expected" "$work/printed"
}

cp "$package/test/importer/items.stet.txt" src/items.stet

echo "A program that must never panic or hang can pair lists, and use all that comes back"
check_program pairing 1 20 4

echo "It can find marks, and rely on pairing to accept them"
check_program marks 100 300 112

echo "It can ask for expected keys, one at a time or for a list"
check_program expected_keys 100 300 112

echo "It can give known marks, and rely on pairing to accept the list that comes back"
check_program known_marks 100 300 112

echo "Other programs can still pass key functions that may panic, keep state or use ports"
check_program key_functions 10 10 10
