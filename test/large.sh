#!/bin/sh
# Runs a large practice, and one client with thousands of properties, through the built program.
set -eu

awk 'BEGIN {
  print "year: 2026\noffice: Large Tax\nlist rental: Which?"
  print "fact sold for each rental: Sold {rental}?\nfact managed for each rental: Managed?"
  for (i = 0; i < 200; i++) print "fact f" i ": Is " i " true?"
  for (i = 0; i < 200; i++) {
    print "document d" i ": Document " i
    print "when f" i " and not f" (i + 7) % 200 ": first"
    print "when f" (i + 1) % 200 " and (f" i " or f" (i + 31) % 200 "): second"
  }
  print "document closing for each rental: Closing for {rental}\nwhen sold: you sold it"
  print "document agents: Agent fees"
  print "for each rental when sold and f0: {rental} was sold"
  print "for each rental when sold and managed and f1: {rental} was managed"
  print "when f0 and f1 and f2: all three"
}' > rules

awk 'BEGIN {
  print "year: 2026"
  for (c = 0; c < 1000; c++) {
    print "client c" c ": Client " c
    for (i = 0; i < 200; i++) {
      kind = (c * 31 + i * i + c * i) % 7
      if (kind < 2) print "f" i ": yes"
      else if (kind < 4) print "f" i ": no"
      else if (kind == 4) print "f" i ": no (carried over)"
    }
    for (i = 0; i < c % 5; i++) print "rental: " i " Elm Street"
  }
  print "client landlord: A Landlord"
  for (i = 0; i < 3000; i++) print "rental: " i " Oak Street"
}' > clients

"$PROGRAM" rules clients --out packs > summary
test "$(ls packs | wc -l)" -eq 1001

# Every fact is asked, with two questions for each property and three about any others.
grep -Eq '^landlord +0 +3202 +0 +6203$' summary
grep -q '^6203\. ' packs/landlord/questionnaire.txt

"$PROGRAM" rules clients --only landlord --out desk > alone
sed -n '1p; /^landlord /p' summary | cmp alone -
diff -r packs/landlord desk/landlord

# Every answer and name carries, and carries again a year later.
awk 'BEGIN {
  print "carry rental unless sold and not sold: whole list\ncarry managed: yes"
  for (i = 0; i < 200; i++) print "carry f" i ": yes or no"
}' >> rules
"$PROGRAM" rules clients --next-year > next
sed '1d; s/ (carried over)$//' clients > before
sed '1d; /^$/d; s/^  \(.*\) (carried over)$/\1/' next | cmp before -

sed 's/^year: 2026/year: 2027/' rules > next_rules
"$PROGRAM" next_rules next --next-year > after_next
sed 's/^year: 2027/year: 2028/' next | cmp after_next -
