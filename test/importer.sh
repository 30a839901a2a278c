#!/bin/sh
# Adds the package to a new program, as a user would. Stet proves things differently there than it
# does for the programs in this folder, so they can't show what an importer is able to rely on.
set -eu

package=$PWD
work=$(mktemp -d)
trap 'rm -rf "$work"' EXIT

stet new "$work/user" tool empty
cd "$work/user"
stet add "$package" you/nearpair

echo "README.md's example can be released by a program that has to prove its indexes"
sed -n '/^```stet$/,/^```$/p' "$package/README.md" |
  sed -e '/^```/d' -e '/^import /a\
\
must only panic explicitly' > src/main.stet
stet prove
test "$(stet run)" = "b-y 7
a was lost"
