#!/bin/sh
# Tests the output and exit codes of the built program, $PROGRAM. It runs in an empty folder.
set -eu

# Runs a command, saves what it prints in the files out and err, and checks its exit code.
expect_exit() {
  expected_code=$1
  shift
  code=0
  "$@" > out 2> err || code=$?
  if [ "$code" != "$expected_code" ]; then
    echo "$*: expected exit code $expected_code, but got $code: $(cat err)"
    exit 1
  fi
}

expect_text() {
  grep -qF -- "$2" "$1" || { echo "expected '$2' in $1, but got: $(cat "$1")"; exit 1; }
}

examples=$(dirname "$0")/../examples

expect_exit 0 "$PROGRAM" "$examples/rules.txt" "$examples/clients.txt"
expect_text out 'lindqvist'

write_packs() { "$PROGRAM" "$examples/rules.txt" "$examples/clients.txt" "$@"; }

expect_exit 0 write_packs --out packs
expect_text packs/okafor/letter.txt 'Form W-2 from Bluebird Cafe'
touch packs/okafor/.DS_Store
expect_exit 0 write_packs --out packs/

# The desk redoes one client after another, but not in everyone's folder, under any of its names.
cp -R packs earlier
ln -s packs shortcut
for id in okafor reyes lindqvist; do
  expect_exit 0 write_packs --only "$id" --out desk
  test "$(ls desk)" = "$id"
  diff -r -x .DS_Store "packs/$id" "desk/$id"
  for folder in packs "$PWD/packs/" shortcut shortcut/; do
    expect_exit 3 write_packs --only "$id" --out "$folder"
  done
done
diff -r earlier packs

# Neither a link nor the working folder is replaced.
ln -s ../out packs/link
expect_exit 3 write_packs --out packs
test -L packs/link
expect_exit 3 write_packs --out .
test -f packs/okafor/letter.txt

# The longest id fits on a real disk.
id=$(printf '%0255d' 0)
printf 'year: 2026\nclient %s: Ada\n' "$id" > longest
expect_exit 0 "$PROGRAM" "$examples/rules.txt" longest --out packs_of_longest
test -f "packs_of_longest/$id/letter.txt"

expect_exit 0 write_packs --next-year
expect_text out 'year: 2027'
expect_exit 2 write_packs --next-year --out unwanted
test ! -e unwanted

# A file that was cut short mustn't pass for a whole one.
if [ -w /dev/full ]; then
  print_to_full_disk() { write_packs --next-year > /dev/full; }
  expect_exit 3 print_to_full_disk
fi

expect_exit 2 "$PROGRAM" missing missing
expect_text err 'no such file or folder'

expect_exit 0 "$PROGRAM" --help
expect_text out usage
