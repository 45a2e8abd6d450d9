# Client paperwork request packs

Writes each tax client a personal list of documents to bring, and asks only the questions whose
answers could still change that list. You write two text files: your rules, and what you know about
each client.

    stet build
    tmp/main examples/rules.txt examples/clients.txt --out /tmp/packs

This prints a summary, and writes a folder for each client:

| File | What it has |
|-|-|
| letter.txt | What's certainly needed, with the reasons, and the carried-over facts to check |
| questionnaire.txt | The open questions, and what each could add. There's none if nothing is open |
| intake.txt | For staff: what to collect, ask and confirm, and the line that records each answer |

Add `--html` for pages to print from a browser. Leave out `--out` to just check your files and see
the summary. As answers and documents come in, add them to the clients file and run it again, for
everyone or [for one client](#at-the-front-desk). Each January, `--next-year`
[starts the new year's clients file](#starting-next-year).

Each run replaces the whole output folder, with packs that only you can read. If you've added or
edited anything in it, the run stops and changes nothing. But don't save a file there during a run,
as it can be lost. The exit code is 1 for mistakes in your files or a rule that's too tangled, 2
for a wrong option, an unknown id or an unreadable file, and 3 if the output couldn't be written.

## The rules file

    year: 2026
    office: Harbor Street Tax
    contact: 555-0142
    due: March 1, 2027

    fact owns_home: Did you own your home in {year}?
    list rental: Which properties did you rent out?
    fact managed for each rental: Did you pay a manager for {rental}?

    document photo_id: Photo ID
      always: we have to confirm who you are
      staff: Copy it and hand it back.

    document tax_bills: Property tax bills
      when owns_home: you own your home
      for each rental: you rented out {rental}

    document ledger for each rental: Rent records for {rental}
      when not managed: you manage it yourself

- A `fact` is a yes-or-no question, and a `list` is something that a client can have several of.
  Declare each above its first use. Clients see these names too: `owns_home` reads as "Owns home".
- A `document` is needed if any reason under it applies. A reason begins with `always`,
  `when CONDITION`, `for each LIST` or `for each LIST when CONDITION`.
- A document's reasons and `staff:` notes go directly under it. A `fact`, `list`, `carry` or `reset`
  line, or a setting, ends the document above, so a reason or a note between there and the next
  `document` line is a mistake. Blank lines and ordinary comments end nothing.
- A condition has facts, `not`, `and` and `or`. Mixing `and` with `or` needs parentheses.
- A text can have `{year}`, `{last_year}` and, under `for each`, the list's name in braces.
- `contact`, `due` and `staff` are optional. `contact` and `due` are the whole office's, so either is
  a mistake anywhere below the first `document` line.
- In both files, a line that begins with `#` is a comment.

## The clients file

    year: 2026

    client okafor: Ada Okafor
      owns_home: yes (carried over)
      rental: 12 Elm Street (carried over)
      rental: 4 Oak Lane
      rental: no others
      managed for 12 Elm Street: no
      received: photo_id
      received: ledger for 12 Elm Street

- A fact is `yes`, `no` or `unknown`. One that's blank or left out is unknown.
- Name each employer or property on a line of its own. The client is asked about more until you add
  `no others`, or `none` if there are none at all.
- `(carried over)` marks something from last year that you expect to still be true. It counts as
  known, and the letter states it if a change could alter the list. If it has changed, edit its line.
- A line belongs to the nearest `client` line above it, however it's indented.

### What can be a name

**An employer's or a property's name can't begin with an answer,** as `none — she retired` and
`yes: Acme` do. The answers are yes, no, none, no other, no others, no more, n/a, unknown,
not known, not sure, unsure, don't know and TBD. They count as whole words, in any capitals and
after any punctuation. Such a name is allowed only if the answer is followed by a space and then a
capital letter or a digit, or is `No.` before a number. So `Yes Bank`, `No Other Place`, `No. 5` and
`Nordstrom` are names. For a real name that's refused, such as `Yes! Communities`, write
`Yes Communities`, or put a word before it. No name can have "no others" anywhere in it. This rule
is a guess: `NONE THIS YEAR` and `nobody` are still taken for names, and would reach the letter.

**A `#` can't stand alone as a word in a client's, an employer's or a property's name,** as in
`client bo: Bo # slow payer`. Put the note on its own line. `Unit #4` and `Apt #B` are names, and a
text in the rules can have any `#`. This rule is a guess too: `Bo #late` is still taken for a name,
and would be printed.

**Names match whatever their capitals,** and so do titles. The apostrophes ' ‘ ’ count as one
character, and so do the letters I, i, İ and ı. So `Macy's` and `MACY’S` can't both be on one list,
and two jobs at one employer need two names. A fact or a `received:` line can use either spelling,
and the sheets use the one on the list's line. `Macys` is another name, and `Isik` isn't `Işık`.

## At the front desk

When a client walks in with answers or documents:

1. Record them under that client in the clients file, as the intake sheet's `Record:` lines show.
2. Redo their pack in the desk's own folder, with the id exactly as it is on their `client` line:

       tmp/main rules.txt clients.txt --only okafor --out desk

3. If the run reports a mistake, mend it and run it again, even if it's on another client's line.
4. Print desk/okafor/intake.txt, or intake.html if you added `--html`. Do that before the next
   client, whose pack will replace this one. If you have several desks, give each its own folder.

The sheets, and the summary's one row, have just what a run for everyone would give that client.
Another client's tangled document doesn't stop the run. An id that nobody has does (exit 2).

**`--only` won't write to a folder where a run for everyone left other clients' packs.** It stops,
and changes nothing (exit 3). So that folder always has the packs of one whole run, and the new
answers reach it at your next run for everyone. If you run everyone into the desk's folder by
mistake, delete that folder or choose another.

## Starting next year

Say in your rules what carries over, below the facts and lists that these lines name:

    carry owns_home unless sold_home: yes or no
    carry has_children: yes
    carry employer: names
    carry rental unless sold: whole list
    carry mortgaged: yes or no
    reset new_client: no

- A fact's `carry` says which answers carry: `yes`, `no` or `yes or no`.
- A list's says `names`, which leaves it open, or `whole list`, which also keeps a closed list
  closed. A fact about an item carries only with that item's name, and needs its list's `carry` line
  above its own.
- `reset` gives every client that answer to a fact about the client. It isn't marked as carried
  over, so no letter asks them to check it.
- `unless` takes a condition on the finishing year's facts, about the client or the same item. An
  answer or a name carries only if that's certainly false. If it's certainly true, a name just goes,
  and a list that stays closed says `none` if no name is left. If it's undecided, you get
  `# Check rental: 4 Oak Lane` in the name's place, and the list is left open.
- Use `names` where the condition suggests new names, as in
  `carry employer unless changed_jobs: names`. An `unless` is judged for each name, so with
  `whole list`, a client who changed jobs could get `employer: none (carried over)`, and wouldn't be
  asked who they work for now.
- A fact or a list has at most one of these lines. They change no pack and add no question, so a
  fact that only an `unless` uses is never asked. Record it yourself.

What was already carried over can carry again. Everything else is left out, including unknowns,
`received:` lines and comments, and so any client who's commented out.

In January:

1. Leave the finishing year in both files, and print the new clients file under a new name:

       tmp/main rules.txt clients-2026.txt --next-year > clients-2027.txt

   **Never redirect the output onto a file that's being read.** Your shell would empty that file
   before the run began, and all that it held would be lost.
2. If the run reports a mistake, it prints none of the file. Mend that, and run it again.
3. Search the new file for `# Check`. If the client still has that employer or property, put its
   line back. Add your new clients.
4. Change `year:` in the rules, along with `due:` and anything else that's new.
5. Write the packs as usual, from the new file.

`--next-year` can't go with `--out`, `--html` or `--only` (exit 2). 9999 has no next year (exit 1).

## Commenting out a client or a document

Put `#` before every one of its lines. A comment that looks like a heading ends the client or the
document above it, so a line that you miss is reported as a mistake, and never joins another.
Settings, and `fact`, `list`, `carry` and `reset` lines, can still follow it, though `contact` and
`due` have to be above every document that isn't commented out.

A comment looks like a heading if, after its `#` signs and spaces, it begins with `client WORD:` in
the clients file, or with `document WORD:` or `document WORD for each WORD:` in the rules. A note
such as `# client called: back Friday` can't be told from a heading, so it counts as one. Reword it,
as in `# Client called: back Friday`, since only lower-case keywords count.

## A document that's too tangled

There's a limit on the work for one client's document, with all of its employers or properties
together. Past it, the run names the document and the client, and stops without writing any pack. It
never guesses, or asks needless questions, to get by. Split that document into several, or record
more of that client's facts for this year.

What's costly is one document with many reasons that each pair a different fact about a property
with a different fact about the client, as in `for each rental when in_ohio and not lives_in_ohio`
for each state. If those facts are unknown or carried over, each further state at least doubles the
work. This is how many states fit in one such document:

| The client's rentals | With nothing carried over | With the rentals carried over |
|-|-|-|
| 1 | 19 | 18 |
| 2 | 15 | 12 |
| 10 | 12 | 9 |
| 100 | 9 | 7 |
| 3,000 | 6 | 4 |

All 50 fit if the client's facts are known this year, or if each state has its own document. The
limit is four million steps, and not a time, so it's the same on every machine, with or without
`--out`. Reaching it takes a second or two and about 500 MB, on top of what the rest of the run
uses. The rest grows with a client's properties times the reasons about them: 3,000 properties under
50 reasons add about 200 MB.

`--next-year` works out no packs, so no document stops it. But each `unless` has the same limit for
one client, and past it the run names that line and the client.

## What's proved, and what's tested

The proofs start from the rules and a client's facts as they were read, and end at the client's pack:
each document's status and reasons, the questions, and the carried-over facts to state.
src/meaning.stet says what the rules mean, apart from the code. For any rules and any client who
gets a pack, it's proved that:

- Each document is considered once, or once for each employer or property, on that one's own facts.
- A document is dropped only if it's been received, or no answers could make it necessary.
- The documents to bring are exactly those that are needed whatever the answers are, and haven't
  been received.
- A needed document's reasons are exactly those that are certain to apply. If none is certain, it
  gets all the possible ones, apart from any about an unnamed employer or property, and at least one
  of those is bound to apply.
- Each question could change whether some document is still owed, and the answers together settle
  every document.
- The carried-over facts to state are exactly those where a change could alter the list, alone or
  with other answers or changes. If those and this year's facts are right, no other stale fact can
  hide a document or add one.
- A question about an unnamed employer or property comes with its list's question, and putting a
  question into words can't crash.

It's also proved that a run saves at most once, and only after both files have been accepted. If it
gives up on a document, it saves nothing, prints no summary and fails.

For `--only`, it's proved that:

- The id is looked for only after both files have been accepted. If a client has it, it's found. If
  nobody does, nothing is saved, and no summary is printed.
- No other client's pack is worked out.
- Saving fails if the folder's record of its last run shows other clients' packs from a run for
  everyone. **That those packs are then left unharmed is only tested.** So are reading and writing
  that record, and telling which client each file belongs to.

For `--next-year`, the proofs end at which lines a client gets, before they're put into words. For
any rules, and any client whom the run doesn't give up on, it's proved that:

- The client gets every answer, name, `# Check` and closed list that the rules call for, and no
  other.
- Apart from resets, each answer and name was known of that same client, unchanged.
- A list is closed only if it was closed already, and it then loses only the names whose `unless` is
  certainly true.

It's also proved that such a run works out no pack and saves nothing. It prints only after both
files have been accepted, and if it gives up on an `unless`, it prints none of the file and fails.

These are only tested:

- **Reading the two files,** including that a line that makes no sense, or whose heading is
  commented out, stops the run. All that's proved is that the result is well formed: a reason uses
  only declared facts, of the client or of its own list, and no list has a name twice. Which
  spellings count as the same name is only tested. So are telling a name from a mistyped answer or a
  note, that a document has only the lines directly under it, where `due` and `contact` may stand,
  and that no two of a client's papers share a title.
- **Putting a run together:** that it uses the rules and the clients that it read, that every client
  gets their own sheets and a summary row with the right counts, and which exit code a failure has.
- **When a run gives up.** The proofs would allow giving up on any document or any `unless`. It's
  tested that generated clients and large cases get through, and that one limit covers all of a
  client's work on one document or one `unless`.
- **Several unnamed employers or properties.** In the proofs, one stands for all that haven't been
  named in its list. The tests try two.
- **The sheets.** On generated rules and clients, with up to two lists and two named items in a
  list, the pack and every word of the three sheets, as text and as HTML, are compared with a model
  that tries every possibility. No test looks at how a browser draws the HTML.
- **The `Record:` lines.** Tests fill them in, add them to the clients file, and check that they're
  accepted, settle what they name and lead to the client's true list.
- **The text of next year's file:** its year, its order and wording, that it has every client, and
  that it reads back as just what was carried or reset, with nothing received. On generated rules
  and clients, it's compared with a model and read back. Awkward names are read back too.
- **That a client's sheets and counts are the same with `--only`.** Both kinds of run are compared
  on generated rules and clients, as text and as HTML.
- **Saving,** with and without `--only`, through crashes, power cuts, a second run and files of your
  own that were in the folder before the run.

It isn't proved that a whole run finishes, or that it can't crash. A thousand clients with 200
ordinary documents take about a second. A document that's nearly too tangled can take that long for
each client.
