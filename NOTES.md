# Notes

## Open questions about the spec

None.

## Rules that must always hold

1. A document is never left off my list because you didn't know something about me. It's dropped
   only if no answers of mine could make it necessary.
2. I'm told to bring a document only if I need it, whatever my remaining answers are.
3. I'm asked a question only if its answer could change my list, and my answers to the
   questionnaire are enough to settle that list.
4. I'm never asked for, or asked about, a document that I've already handed in.
5. Each document is on my list once, with every reason that's known to apply. One that's needed for
   each employer or property is there once for each.
6. (The preparer.) A line of mine that can't be understood stops the run. It's never skipped.
7. (The preparer.) The output folder holds the packs of one whole run, and a run never removes a
   file that I put there before it began.
8. (The preparer.) Commenting out a client or a document never hands its lines to another.
9. (The preparer.) If a run succeeds, every pack is exact. Giving up on a tangled document never
   drops a document or adds a question.
10. (The preparer.) A new year never invents an answer. Apart from my resets, what was unknown stays
    unknown, and a carried answer is that same client's, unchanged.
11. (The preparer.) A list never stays closed after losing a name that the client might still have.
12. (The preparer.) Next year's file reads back as exactly what was carried or reset, with every
    client and nothing received. A run that fails prints none of it.
13. My sheets and counts are the same with `--only` as without it.
14. (The preparer.) Redoing one client's pack never costs me the packs that I wrote for everyone.
15. (The preparer.) A document has only the reasons and notes that I wrote directly under it.
16. I never have two employers, or two properties, whose names differ only in capitals or the shape
    of an apostrophe.

## Other rules that a user would notice

- A carried-over fact counts as known, so it isn't asked again. The letter and the intake sheet
  state each one that could change the list, for the client to correct. A fact from last year that
  doesn't carry over is left out of the clients file, and is unknown.
- Naming an employer or a property doesn't close its list. The list is asked about until the
  preparer closes it.
- A question that could only add a reason isn't asked. So "all of its reasons" means all that are
  known to apply.
- Papers for two lists are never merged, since a couple's W-2s from one employer look the same and
  are two papers. If their titles come out the same, the run stops until one is reworded.
- A condition is judged by its meaning, and a document's reasons are judged together. If it's for
  `married and kids` and also for `not married and kids`, nobody is asked whether they're married.
- If a document is needed but no single reason is certain, the letter says that at least one of the
  possible reasons applies. It leaves out those about an employer or a property that isn't named.
- A list that was closed last year is stated with every name on it, as in "Employer: none besides
  Acme; Bolt", even those whose documents have been received.
- Undecided documents aren't in the letter. They're on the questionnaire and the intake sheet.
- Questions about an employer or a property that we haven't heard of are asked along with the
  list's own question, to save a second round.
- A `Record:` line is never wrapped in a text sheet, so that it can be copied whole.
- Facts about the client are asked first, and then each list item by item, in the rules' order.
- A document that's recorded as received stays received, even if a new reason for it turns up.
- The clients file's year has to match the rules', so that last year's file can't pass for this
  year's.
- A client's fact can be answered only once. A new answer below a carried-over one is refused too,
  so staff edit the old line. A blank or an `unknown` isn't an answer, so one can be recorded below
  it.
- Two documents can't have the same title, even once a client's names are filled in.
- Names and titles also match whatever their invisible characters. Marks that only look like
  README.md's three apostrophes, such as ` and ʼ, are other characters.
- A control character or a word processor's line break is a mistake, even in a comment.
- Each line that's left under a commented-out heading is reported, with the line of the nearest such
  comment above it. So is each reason or note below a document that something else has ended, with
  the first line that ended it. A declaration or a setting does so even if it's refused.
- An item's name has a letter or a digit, and can't be the intake sheet's blank, `NAME`. It can't
  contain "no others", "for each one", "last year" or a common misspelling of the carried-over mark.
  Any other text on a list's line is taken for a name, unless a rule in README.md refuses it.
- A name that begins with two answers has to pass for each, so `No Other Place` is a name, and
  `No other Place` and `No Other place` are mistakes. Anything but a letter or a digit ends an
  answer's last word, as in `No-Frills`. `No.` before a number can be in any capitals, with or
  without a space.
- A client's id, which names their folder, has only lower-case letters, digits, _ and -, and at most
  255 of them.
- Only the first document that's too tangled is reported, at its line in the rules file. A paper
  that's been received takes none of the limit.
- Parentheses and `not` can be nested 200 deep.
- The output folder's parent has to exist. Its `.packs` file lists what the last run wrote. Files
  such as .DS_Store, which a file browser leaves there, are discarded. Any other file or folder that
  the last run didn't write stops the run, even an empty one.
- A run has no right to write beside its output folder. So it checks the folder and then swaps it
  for the new one, and a file that's saved there in between is lost. README.md has to warn of that.
- Two runs can't write to one folder at once: the later one stops, and says that it's busy.
- The words of a `carry` or a `reset` line are in lower case, so `Yes` and `no or yes` are mistakes.
  A fact or a list can still be named `carry`, `reset` or `unless`.
- A list's `unless` is judged for each name, even if it's about the client alone. So a list that
  loses names for certain can stay closed, and one that was `none` stays so whatever the condition.
- An `unless` has one limit for each client, which all of that client's items share. It's only
  worked out for an answer or a name that would otherwise carry. Only the first that's too tangled
  is reported.
- Mistakes in the files are reported ahead of the year 9999 having no next year.
- If next year's file can't be written out, as on a full disk, the exit code is 3, and whatever part
  of it was written isn't to be used.
- `--only` replaces the whole output folder, like any run, so the desk's has just the latest pack.
  It stops if a run without `--only` wrote any other client's pack there, even a client who has
  since left the file. A folder from before there was an `--only` counts as everyone's.
- If a run for everyone wrote just one client's pack, `--only` can redo that client there, and the
  folder still counts as everyone's.
- `--only` can't go with `--next-year` (exit 2), since that file has every client (rule 12).
- An empty id is a wrong option. One that looks like an option has to be joined, as in `--only=-a`.
