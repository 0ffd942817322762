#!/bin/sh
# Runs README.md's commands twice, and checks that it shows what they write.
set -eu

project=$(dirname "$0")/..
cp -R "$project/examples" .
mkdir -p tmp
ln -s "$PROGRAM" tmp/midimerge
grep '^    tmp/midimerge ' "$project/README.md" > commands

sh -e commands > /dev/null
sh -e commands > /dev/null

# It shows both text streams, and the first command's list.
head -n 1 commands | sh -e > shown
cat tmp/merged.txt tmp/one.txt >> shown
while IFS= read -r line; do
  grep -q -F -e "    $line" "$project/README.md" || { echo "README.md lacks: $line"; exit 1; }
done < shown
