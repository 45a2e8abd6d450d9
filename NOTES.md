# Notes

## Open questions about the spec

None.

## Rules that must always hold

For a client:

1. A document is never left off my list because you didn't know something about me. It's dropped
   only if no answers of mine could make it necessary.
2. I'm told to bring a document only if I need it, whatever my remaining answers are.
3. I'm asked a question only if its answer could change my list, and my answers to the
   questionnaire are enough to settle that list.
4. I'm never asked for, or asked about, a document that I've already handed in.
5. Each document is on my list once, with every reason that's known to apply. One that's needed for
   each employer or property is there once for each.
6. I never have two employers, or two properties, whose names differ only in capitals or the shape
   of an apostrophe.
7. If a run succeeds, my pack is exact, and my sheets and counts are the same with `--only` as
   without it. Giving up on a tangled document never drops a document or adds a question.

For the preparer:

8. A line of mine that can't be understood stops the run. It's never skipped.
9. A document has only the reasons and notes that I wrote directly under it, and commenting out a
   client or a document never hands its lines to another.
10. The output folder holds the packs of one whole run. A run never removes a file that I put there
    before it began, and redoing one client's pack never costs me those that I wrote for everyone.
11. A new year never invents an answer. Apart from my resets, what was unknown stays unknown, and a
    carried answer is that same client's, unchanged. A list never stays closed after losing a name
    that the client might still have.
12. Next year's file reads back as exactly what was carried or reset, with every client and nothing
    received. A run that fails prints none of it.

## Other rules that a user would notice

### The two files

- A control character or a word processor's line break is a mistake, even in a comment.
- Parentheses and `not` can be nested 199 deep.
- The words of a `carry` or a `reset` line are in lower case, so `Yes` and `no or yes` are mistakes.
- Each line that's left under a commented-out heading is reported, with the line of the nearest such
  comment above it. So is each reason or note below a document that something else has ended, with
  the first line that ended it. A declaration or a setting ends it even if that line is refused.
- The clients file's year has to match the rules', so that last year's file can't pass for this
  year's.
- A client's id, which names their folder, has only lower-case letters, digits, _ and -, and at most
  255 of them.
- A client's fact can be answered only once, even if the first answer was carried over. A blank or
  an `unknown` isn't an answer, so one can be recorded below it.
- Two documents can't have the same title, even once a client's names are filled in. They're never
  merged, since a couple's W-2s from one employer look the same and are two papers. The run stops
  until one is reworded.

### Names

- Names and titles match whatever their invisible characters. Marks that only look like README.md's
  three apostrophes, such as ` and ʼ, are other characters.
- Any text on a list's line that isn't an answer is taken for one name, unless a rule in README.md
  refuses it.
- A name that begins with two answers has to pass for each, so `No Other Place` is a name, and
  `No other Place` and `No Other place` are mistakes. Anything but a letter or a digit ends an
  answer's last word, as in `No-Frills`. `No.` before a number can be in any capitals, with or
  without a space.

### The packs

- A condition is judged by its meaning, and a document's reasons are judged together. If it's for
  `married and kids` and also for `not married and kids`, nobody is asked whether they're married.
  Nor is a question asked if it could only add a reason.
- A document that's recorded as received stays received, even if a new reason for it turns up.
- Facts about the client are asked first, and then each list item by item, in the rules' order.
  Questions about an employer or a property that we haven't heard of are asked along with the
  list's own question, to save a second round.
- A `Record:` line is never wrapped in a text sheet, so that it can be copied whole.
- A list that was closed last year is stated with every name on it, as in "Employer: none besides
  Acme; Bolt", even those whose documents have been received.

### The limit on work

- Only the first document or `unless` that's too tangled is reported, at its line in the rules file.
- A paper that's been received takes none of the limit. Nor does the `unless` of an answer or a name
  that wouldn't carry anyway. All of a client's items share the limit for one `unless`.

### The output folder and `--only`

- The output folder's parent has to exist. Its `.packs` file lists what the last run wrote, and even
  an empty file or folder that isn't listed stops the run. Files such as .DS_Store, which a file
  browser leaves there, are discarded.
- Two runs can't write to one folder at once: the later one stops, and says that it's busy.
- `--only` keeps everyone's packs even for clients who have since left the file. If a run for
  everyone wrote just one client's pack, `--only` can redo that client there, and the folder still
  counts as everyone's.
- An empty id is a wrong option. One that looks like an option has to be joined, as in `--only=-a`.

### Next year

- A list that was `none` and carries whole stays so whatever its `unless`, even one that's about the
  client alone.
- Mistakes in the files are reported ahead of the year 9999 having no next year.
- If next year's file can't be written out, as on a full disk, whatever part of it was written isn't
  to be used.
