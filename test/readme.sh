#!/bin/sh
# Runs README.md's commands as they're shown, and checks the summary and the letter that it quotes.
set -eu

project=$(dirname "$0")/..
cp -R "$project/examples" .
mkdir tmp
ln -s "$PROGRAM" tmp/main

grep -E '^    +(tmp/main|sed) ' "$project/README.md" > commands
sh -e commands > printed
test -f tmp/desk/okafor/intake.txt
grep -q 'March 1, 2028' tmp/packs-2027/okafor/letter.txt

# Prints README.md's lines from one pattern to another, without their indent.
quoted() { sed -n "/^    $1/,/$2/s/^    //p" "$project/README.md"; }

quoted 'Client  ' 'lindqvist' > summary
head -n 4 printed | cmp summary -
quoted 'Dear ' 'you had wages' > letter
sed -n '/^Dear /,/you had wages/p' tmp/packs/okafor/letter.txt | grep . | cmp letter -
