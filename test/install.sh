#!/bin/sh
# Adds the package to an empty project, as a user would, and runs README.md's examples there.
set -eu

package=$PWD
project=$(mktemp -d)
trap 'rm -rf "$project"' EXIT
cd "$project"
stet new . tool empty

# `stet add` counts the guards and loops that it can't prove without the package's longer claims.
# README.md says that there are none, so a user mustn't be told otherwise.
stet add "$package" local/bitpattern > added.txt 2>&1 || { cat added.txt; exit 1; }
if grep -iE 'panic|terminate|not proved' added.txt; then exit 1; fi

# Each example is a whole program, whose comments say what it prints.
awk '/^```stet$/ { file = "example" ++count ".txt"; next } /^```$/ { file = "" } file { print > file }' \
  "$package/README.md"
for example in example*.txt; do
  cp "$example" src/main.stet
  sed -n 's|.*  // ||p' src/main.stet > expected.txt
  test -s expected.txt
  stet run > printed.txt
  diff expected.txt printed.txt
done
