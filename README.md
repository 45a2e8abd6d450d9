# Client paperwork request packs

This program is for a tax preparer who would otherwise send every client the same long checklist. It
writes each client a personal list of documents to bring, and asks only the questions whose answers
could still change that list. A fact that you don't know is never taken for a no.

You give it two text files. One has [your rules](#the-rules-file), which say when each document is
needed, and the other has [what you know about each client](#the-clients-file). Which documents and
questions follow from those is proved, while reading the files and wording the sheets are only
tested. [The last section](#whats-proved-and-whats-only-tested) says exactly where that line falls.

## Writing the packs

Build the program, and run it on the samples. Run every command on this page from the project's top
folder.

    stet build
    tmp/main examples/rules.txt examples/clients.txt --out tmp/packs

It prints a summary:

    Client     To bring  Undecided  Received  Questions
    okafor            4          6         1          5
    reyes             2         13         0         14
    lindqvist         0          0         2          0

It also writes a folder for each client, which is that client's pack. This is part of
tmp/packs/okafor/letter.txt:

    Dear Ada Okafor,

    Thank you for what you've already given us. Please bring the following by
    March 1, 2027:

    [ ] Photo ID
        Why: we have to confirm who you are

    [ ] Form W-2 from Bluebird Cafe
        Why: you had wages there in 2026

A pack has up to three sheets:

- **letter.txt** lists what's certainly needed, with the reasons, and the carried-over facts to
  check.
- **questionnaire.txt** asks the open questions, and says what each could add. A client with no open
  questions doesn't get one.
- **intake.txt** tells staff what to collect, ask and confirm, and what's undecided or already
  received. It gives the line that records each answer in the clients file.

Add `--html` for pages to print from a browser. Leave out `--out` to just check your files and see
the summary. As answers and documents come in, add them to the clients file and run it again, for
everyone or [for one client](#at-the-front-desk). Each January, `--next-year`
[starts the new year's clients file](#starting-next-year).

Each run replaces the whole output folder, with packs that only you can read. If you've added or
edited anything in it, the run stops and changes nothing. **But don't save a file there during a
run, as it can be lost.**

The exit code is 1 for mistakes in your files or a rule that's too tangled, 2 for a wrong option, an
unknown id or an unreadable file, and 3 if the output couldn't be written.

## The rules file

This is a short rules file, and examples/rules.txt is a longer one.

    year: 2026
    office: Harbor Street Tax
    contact: 555-0142
    due: March 1, 2027

    fact owns_home: Did you own your home in {year}?
    list rental: Which properties did you rent out?
    fact managed for each rental: Did you pay a manager for {rental}?

    document photo_id: Photo ID
      always: we have to confirm who you are
      staff: Copy it and hand it back.

    document tax_bills: Property tax bills
      when owns_home: you own your home
      for each rental: you rented out {rental}

    document ledger for each rental: Rent records for {rental}
      when not managed: you manage it yourself

- A `fact` is a yes-or-no question, and a `list` is something that a client can have several of.
  Declare each above its first use. Clients see these names too: `owns_home` reads as "Owns home".
- A `document` is needed if any reason under it applies. A reason begins with `always`,
  `when CONDITION`, `for each LIST` or `for each LIST when CONDITION`.
- A document's reasons and `staff:` notes go directly under it. A `fact`, `list`, `carry` or `reset`
  line, or a setting, ends the document above, so a reason or a note between there and the next
  `document` line is a mistake. Blank lines and ordinary comments end nothing.
- A condition has facts, `not`, `and` and `or`. Mixing `and` with `or` needs parentheses.
- A text can have `{year}`, `{last_year}` and, under `for each`, the list's name in braces.
- `contact`, `due` and `staff` are optional. `contact` and `due` are the whole office's, so either is
  a mistake anywhere below the first `document` line.
- In both files, a line that begins with `#` is a comment.

## The clients file

This clients file goes with the rules above.

    year: 2026

    client okafor: Ada Okafor
      owns_home: yes (carried over)
      rental: 12 Elm Street (carried over)
      rental: 4 Oak Lane
      rental: no others
      managed for 12 Elm Street: no
      received: photo_id
      received: ledger for 12 Elm Street

- A fact is `yes`, `no` or `unknown`. One that's blank or left out is unknown.
- Name each employer or property on a line of its own. The client is asked about more until you add
  `no others`, or `none` if there are none at all.
- `(carried over)` marks something from last year that you expect to still be true. It counts as
  known, and the letter states it if a change could alter the list. If it has changed, edit its line.
- A line belongs to the nearest `client` line above it, however it's indented.

### What can be a name

Almost any text can be the name of an employer or a property, so these rules try to catch an answer
or a remark that was typed in a name's place. A name that breaks several gets the message for the
first.

1. **A `#` can't stand alone as a word,** even in a client's name, as in
   `client bo: Bo # slow payer`. Put the note on its own line. `Unit #4` and `Apt #B` are names, and
   a text in the rules can have any `#`. This rule is a guess: `Bo #late` is still taken for a name,
   and would be printed.
2. **A name can't have a mistyped `(carried over)` mark,** such as "carry-over" or "last year". This
   is a guess too: `Acme (carry forward)` is taken for a name, and `Blast Yearbooks` is refused.
3. **It can't be left over from the intake sheet,** so it can't be `NAME` or have "for each one".
4. **It can't be just `yes`.** Name each employer or property on a line of its own.
5. **It can't be just another answer, or have "no others" in it,** and it needs a letter or a digit.
   The answers are yes, no, none, no other, no others, no more, n/a, unknown, not known, not sure,
   unsure, don't know and TBD.
6. **It can't begin with an answer,** as `none — she retired` and `yes: Acme` do. Answers count as
   whole words, in any capitals and after any punctuation. Such a name is allowed only if the answer
   is followed by a space and then a capital letter or a digit, or is `No.` before a number. So
   `Yes Bank`, `No Other Place`, `No. 5` and `Nordstrom` are names. For a real name that's refused,
   such as `Yes! Communities`, write `Yes Communities`, or put a word before it. This is also a
   guess: `NONE THIS YEAR` and `nobody` are still taken for names, and would reach the letter.

**Names match whatever their capitals,** and so do titles. The apostrophes ' ‘ ’ count as one
character, and so do the letters I, i, İ and ı. So `Macy's` and `MACY’S` can't both be on one list,
and two jobs at one employer need two names. A fact or a `received:` line can use either spelling,
and the sheets use the one on the list's line. `Macys` is another name, and `Isik` isn't `Işık`.

## At the front desk

When a client walks in with answers or documents:

1. Record them under that client in the clients file, as the intake sheet's `Record:` lines show.
2. Redo their pack in the desk's own folder, with the id exactly as it is on their `client` line:

       tmp/main examples/rules.txt examples/clients.txt --only okafor --out tmp/desk

3. If the run reports a mistake, mend it and run it again, even if it's on another client's line.
4. Print tmp/desk/okafor/intake.txt, or intake.html if you added `--html`. Do that before the next
   client, whose pack will replace this one. If you have several desks, give each its own folder.

The sheets, and the summary's one row, have just what a run for everyone would give that client.
Another client's tangled document doesn't stop the run. An id that nobody has does (exit 2).

**`--only` won't write to a folder where a run for everyone left other clients' packs.** It stops,
and changes nothing (exit 3). So that folder always has the packs of one whole run, and the new
answers reach it at your next run for everyone. If you run everyone into the desk's folder by
mistake, delete that folder or choose another.

## Starting next year

Say in your rules what carries over, below the facts and lists that these lines name:

    carry owns_home unless sold_home: yes or no
    carry has_children: yes
    carry employer: names
    carry rental unless sold: whole list
    carry mortgaged: yes or no
    reset new_client: no

- A fact's `carry` says which answers carry: `yes`, `no` or `yes or no`.
- A list's says `names`, which leaves it open, or `whole list`, which also keeps a closed list
  closed. A fact about an item carries only with that item's name, and needs its list's `carry` line
  above its own.
- `reset` gives every client that answer to a fact about the client. It isn't marked as carried
  over, so no letter asks them to check it.
- `unless` takes a condition on the finishing year's facts, about the client or the same item. An
  answer or a name carries only if that's certainly false. If it's certainly true, a name just goes,
  and a list that stays closed says `none` if no name is left. If it's undecided, you get
  `# Check rental: 4 Oak Lane` in the name's place, and the list is left open.
- Use `names` where the condition suggests new names, as in
  `carry employer unless changed_jobs: names`. An `unless` is judged for each name, so with
  `whole list`, a client who changed jobs could get `employer: none (carried over)`, and wouldn't be
  asked who they work for now.
- A fact or a list has at most one of these lines. They change no pack and add no question, so a
  fact that only an `unless` uses is never asked. Record it yourself.

What was already carried over can carry again. Everything else is left out, including unknowns,
`received:` lines and comments, and so any client who's commented out.

In January:

1. Leave the finishing year in both files, and print the new clients file under a new name:

       tmp/main examples/rules.txt examples/clients.txt --next-year > tmp/clients-2027.txt

   **Never redirect the output onto a file that's being read.** Your shell would empty that file
   before the run began, and all that it held would be lost.
2. If the run reports a mistake, it prints none of the file. Mend that, and run it again.
3. Search the new file for `# Check`. If the client still has that employer or property, put its
   line back. Add your new clients.
4. Change `year:` in the rules, along with `due:` and anything else that's new. This does so in a
   copy of the sample:

       sed '/^year:/s/2026/2027/; /^due:/s/2027/2028/' examples/rules.txt > tmp/rules-2027.txt

5. Write the packs as usual, from the new files:

       tmp/main tmp/rules-2027.txt tmp/clients-2027.txt --out tmp/packs-2027

`--next-year` can't go with `--out`, `--html` or `--only` (exit 2). 9999 has no next year (exit 1).

## Commenting out a client or a document

Put `#` before every one of its lines. A comment that looks like a heading ends the client or the
document above it, so a line that you miss is reported as a mistake, and never joins another.
Settings, and `fact`, `list`, `carry` and `reset` lines, can still follow it, though `contact` and
`due` have to be above every document that isn't commented out.

A comment looks like a heading if, after its `#` signs and spaces, it begins with `client WORD:` in
the clients file, or with `document WORD:` or `document WORD for each WORD:` in the rules. A note
such as `# client called: back Friday` can't be told from a heading, so it counts as one. Reword it,
as in `# Client called: back Friday`, since only lower-case keywords count.

## A document that's too tangled

There's a limit on the work for one client's document, with all of its employers or properties
together. Past it, the run names the document and the client, and stops without writing any pack. It
never guesses, or asks needless questions, to get by. Split that document into several, or record
more of that client's facts for this year.

What's costly is one document with many reasons that each pair a different fact about a property
with a different fact about the client, as in `for each rental when in_ohio and not lives_in_ohio`
for each state. If those facts are unknown or carried over, each further state at least doubles the
work. This is how many states fit in one such document:

| The client's rentals | With nothing carried over | With the rentals carried over |
|-|-|-|
| 1 | 19 | 18 |
| 2 | 15 | 12 |
| 10 | 12 | 9 |
| 100 | 9 | 7 |
| 3,000 | 6 | 4 |

All 50 fit if the client's facts are known this year, or if each state has its own document. The
limit is four million steps, and not a time, so it's the same on every machine, with or without
`--out`. Reaching it takes a second or two and about 500 MB, on top of what the rest of the run
uses. The rest grows with a client's properties times the reasons about them: 3,000 properties under
50 reasons add about 200 MB.

`--next-year` works out no packs, so no document stops it. But each `unless` has the same limit for
one client, and past it the run names that line and the client.

## What's proved, and what's only tested

`stet prove` checks the proofs, and `stet test --scripts` runs the tests.

### What's proved

The proofs start from the rules and a client's facts as they were read, and stop before anything is
put into words. src/meaning.stet says what the rules mean, apart from the code. For any rules, and
any client whom the run doesn't give up on:

- Each document is considered once, or once for each employer or property, on that one's own facts.
- A document is dropped only if it's been received, or no answers could make it necessary.
- The documents to bring are exactly those that are needed whatever the answers are, and haven't
  been received.
- A needed document's reasons are exactly those that are certain to apply. If none is certain, it
  gets all the possible ones, apart from any about an unnamed employer or property, and at least one
  of those is bound to apply.
- Each question could change whether some document is still owed, and the answers together settle
  every document. A question about an unnamed employer or property comes with its list's question.
- The carried-over facts to state are exactly those where a change could alter the list, alone or
  with other answers or changes. If those and this year's facts are right, no other stale fact can
  hide a document or add one.
- Next year, the client gets every answer, name, `# Check` and closed list that the rules call for,
  and no other. Apart from resets, each answer and name was known of that client, unchanged. A list
  is closed only if it was closed already, and it then loses only the names whose `unless` is
  certainly true.

For any run:

- No pack is saved, and no summary or next year's file is printed, until both files have been
  accepted. If the run gives up on a document or an `unless`, it saves and prints none of those, and
  fails.
- The packs are saved at most once, and only that save writes files.
- With `--only`, the id is looked for once both files have been accepted, and it's found if a client
  has it. If nobody does, nothing is saved and no summary is printed. No other client's pack is
  worked out. Saving fails if the folder's record of its last run shows other clients' packs from a
  run for everyone.
- With `--next-year`, no pack is worked out or saved.

### What's only tested

- **Reading the two files is only tested,** including that a line that makes no sense stops the run,
  which client or document a line belongs to, and where `due` and `contact` may stand. So are what
  can be a name, which spellings count as the same, and that no two of a client's papers share a
  title. The proofs show just that what was read is well formed: a reason uses only declared facts,
  of the client or of its own list, and no list has a name twice.
- **The wording of the sheets is only tested.** On generated rules and clients, with up to two lists
  and two named items in a list, the pack and every word of its sheets, as text and as HTML, are
  compared with a model that tries every possibility. Tests also fill in the `Record:` lines, and
  check that they lead to the client's true list. No test looks at how a browser draws the HTML.
- **The text of next year's file is only tested.** It's compared with a model, and read back, also
  with awkward names, to check that it has every client and just what was carried or reset.
- **Putting a run together is only tested.** That covers using the rules and the clients that were
  read, giving each client their own sheets and counts, which are the same with `--only`, and the
  exit code of each failure.
- **What a save does to the folder is only tested,** through crashes, power cuts, a second run and
  files of your own that were there before the run. That includes reading and writing the folder's
  record, telling which client a file belongs to, and leaving everyone's packs unharmed when
  `--only` is refused.
- **When a run gives up is only tested,** as the proofs would allow giving up on anything. Generated
  clients and large cases get through, and one limit covers all of a client's work on one document
  or one `unless`.
- **Having several unnamed employers or properties is only tested,** with two. In the proofs, one
  stands for all that haven't been named in its list.

It isn't proved that a run finishes, or that it can't crash, except in putting a question into
words. A thousand clients with 200 ordinary documents take about a second. A document that's nearly
too tangled can take that long for each client.
