#!/bin/sh
# Runs documents on both sides of the real limit on work through the built program.
set -eu

# Prints the text for each number from 1 to a count, with that number in place of N.
numbered() {
  awk -v count="$1" -v text="$2" 'BEGIN {
    for (i = 1; i <= count; i++) { line = text; gsub(/N/, i, line); print line }
  }'
}

joined() { numbered "$@" | tr '\n' ' '; }

# This and write_client each write a file, whose last lines come from standard input.
write_rules() {
  printf 'year: 2026\noffice: O\nlist rental: Which?\n' > rules
  numbered 50 'fact lives_in_sN: Q?\nfact in_sN for each rental: Q?' >> rules
  cat >> rules
}

# An easy client comes first, and mustn't get a pack or a summary if the run gives up on the second.
write_client() {
  printf 'year: 2026\nclient easy: A\n' > clients
  numbered 50 'lives_in_sN: yes' >> clients
  echo 'client reyes: B' >> clients
  numbered "$1" 'rental: N Elm' >> clients
  cat >> clients
}

state_reason='for each rental when in_sN and not lives_in_sN: why'
write_states() {
  { echo 'document nonresident: Returns'; numbered "$1" "$state_reason"; } | write_rules
}

message='packs: rules:104: `nonresident` is too tangled to work out for client `reyes`:'
message="$message split it into several documents, with fewer facts in each"

# Giving up takes a few seconds. The timeout leaves room for a busy machine.
expect_giving_up() {
  code=0
  timeout 30 "$PROGRAM" rules clients "$@" > out 2> err || code=$?
  if [ "$code" != 1 ] || [ -s out ] || [ "$(cat err)" != "$message" ]; then
    echo "expected to give up, but got exit code $code: $(cat out err)"
    exit 1
  fi
}

expect_counts() {
  counts=$1
  shift
  "$PROGRAM" rules clients "$@" > out
  grep -Eq "^reyes +$counts\$" out || { echo "expected $counts, but got: $(cat out)"; exit 1; }
}

write_client 1 < /dev/null
write_states 16
expect_counts '0 +1 +0 +49' --out packs

# These are the most that README.md says will fit with one rental.
write_states 19
expect_counts '0 +1 +0 +58'
write_states 18
echo 'rental: Oak (carried over)' | write_client 0
expect_counts '0 +1 +0 +55'

write_client 1 < /dev/null
numbered 50 "document nonresident_N: Return N\n$state_reason" | write_rules
expect_counts '0 +50 +0 +151'

write_states 50
cp -R packs earlier
expect_giving_up --out packs
diff -r earlier packs
expect_giving_up --out new_packs
test ! -e new_packs
expect_giving_up

# With --only, it stops just a run for the client whose document it is.
"$PROGRAM" rules clients --only easy --out desk > out
printf '%s\n' 'Client  To bring  Undecided  Received  Questions' \
  'easy           0          0         0          0' | cmp out -
cp -R desk earlier_desk
expect_giving_up --only reyes --out desk
diff -r earlier_desk desk

# The same goes if the tangled client comes first.
write_states 30
printf '%s\n' 'year: 2026' 'client reyes: B' 'rental: 12 Elm' 'rental: 4 Oak' \
  'client bo: Bo' 'rental: none' > clients
"$PROGRAM" rules clients --only bo > out
printf '%s\n' 'Client  To bring  Undecided  Received  Questions' \
  'bo             0          0         0          0' | cmp out -
expect_giving_up --only reyes

write_states 50
{ echo 'rental: no others'; numbered 50 'lives_in_sN: no\nin_sN for 1 Elm: yes'; } | write_client 1
expect_counts '1 +0 +0 +0'

# Carried-over facts settle the list at once, but it's as hard to tell which of them matter.
{
  echo 'rental: no others (carried over)'
  numbered 50 'lives_in_sN: no (carried over)\nin_sN for 1 Elm: no (carried over)'
} | write_client 1
expect_giving_up

# The limit is for the whole document, so many papers that are each below it can't add up to hours.
tangle="(lives_in_s50 $(joined 16 'or lives_in_sN'))"
tangle="$tangle and (in_s50 $(joined 16 'or (in_sN and lives_in_sN)'))"
printf 'document nonresident for each rental: Return for {rental}\nwhen %s: why\n' "$tangle" \
  | write_rules
write_client 1 < /dev/null
expect_counts '0 +2 +0 +[0-9]+'
write_client 3000 < /dev/null
expect_giving_up

# Nor can its reasons, which are each tried alone once it's known to be needed. Taken together,
# these are easy, as the first puts each state's two facts side by side.
{
  printf 'document nonresident: Returns\nalways: why\n'
  echo "for each rental when in_s50 $(joined 16 'and in_sN and lives_in_sN'): why"
  numbered 3000 "for each rental when $tangle: reason N"
} | write_rules
write_client 0 < /dev/null
expect_giving_up

# Starting next year works out no packs, so that document doesn't stop it.
"$PROGRAM" rules clients --next-year > out
grep -qx 'client reyes: B' out

# An `unless` has the same limit, which a client's properties share too.
echo "carry rental unless $tangle: names" | write_rules
write_client 1 < /dev/null
"$PROGRAM" rules clients --next-year > out
grep -qx '  # Check rental: 1 Elm' out

message='packs: rules:104: this `unless` is too tangled to work out for client `reyes`:'
message="$message use fewer facts in it, or record more of that client's"
write_client 3000 < /dev/null
expect_giving_up --next-year
