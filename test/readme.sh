#!/bin/sh
# Runs the commands in README.md's console blocks on the built program, $PROGRAM, and checks that
# they print what it shows. It runs in an empty folder.
set -eu
project=$(cd "$(dirname "$0")/.." && pwd)

mkdir tmp
ln -s "$PROGRAM" tmp/fiscal
ln -s "$project/examples" examples

awk '/^```/ { is_shown = ($0 == "```console"); next } is_shown' "$project/README.md" > shown
[ -s shown ] || { echo "README.md has no console block"; exit 1; }

sed -n 's/^\$ //p' shown | while read -r command; do
  printf '$ %s\n' "$command"
  sh -c "$command"
done > printed

diff shown printed
