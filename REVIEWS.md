# Reviews

## 2027-01-07, at ce20e4d

### Bugs, worst first

1. **An answer with a remark after it becomes an employer, and the client is told to bring its W-2.**
   Run examples/rules.txt, with `--out`, on this clients file:

       year: 2026
       client a: Ann
         employer: none — she retired

   Line 3 should be a mistake (exit 1), as it is for `none - she retired`. NOTES.md says that a name
   can't be an answer such as "none", "yes" or "TBD", "even with punctuation or a remark after it".
   The run succeeds with no warning. The letter asks for "Form W-2 from none — she retired", the
   questionnaire asks about tips there, and `--next-year` carries that employer over. Each of these
   gets its W-2 too: `none – she retired`, `none -- she retired`, `None. She retired.`,
   `none: retired`, `none [retired]`, `none this year`, `unknown? ask her`, `TBD – ask spouse`,
   `yes: Acme`, `Yes. Two jobs` and `no other employers`.

2. **A condition that's nested 200 deep is refused.** This one is slight. Give a document the reason
   `when (((…a…))): x`, with 200 pairs of parentheses, or with 200 `not`s before the fact `a`.
   NOTES.md says that these "can be nested 200 deep". The run says "this condition is nested too
   deeply". 199 is accepted.

### For the owner to decide

README.md or NOTES.md allows each of these. I tried them, and each could hurt someone.

- **Two apostrophes make two employers.** With `employer: Macy's`, a pasted `employer: Macy’s` and
  `received: w2 for Macy’s`, the letter still asks for the W-2 from Macy's.
- **Any other text on a list's line is one name.** `Acme, Bolt` gets one W-2, so recording it as
  received settles both jobs. `Acme # left in June` puts the staff's note in the client's letter.
  `NA` and `nobody` are employers.
- **A received document stays received.** After `received: property_tax` for the home, a new
  `rental: 4 Oak` brings no request for that property's bill, and no sheet warns of it. The sample
  rules have this shape.
- **A heading that's commented out with a word before it still hands its lines on.** Under
  `# MOVED client b: Bo`, a leftover `received: photo_id` took the photo ID off the letter of the
  client above, with no warning.
- **A clients file that's cut short can pass.** If it ends at `employer: No`, from "Nordstrom", that's
  read as none, and no W-2 is asked for or about. If only its `year:` line is left, the run succeeds
  and empties the output folder.
- **A file that's saved in the output folder during a run can be lost.** It was in 14 of 60 tries,
  which were spread over a run for 300 clients.
- **The order of reasons can decide whether a run stops.** With README.md's reasons for 20 states and
  one rental, an `always` reason above them gets a pack at once, and below them is too tangled. Facts
  about the client alone can tangle too: `when moved and (l0 or … or l24)`, and then
  `when w0 and not l0` for each of the 25.
- **The limit on work is for each client, so a run can be slow.** README.md's 19 states, for 60 clients
  who each have one rental and an open list, took 64 seconds. With closed lists it took under 0.1.

### What else I tried, and found nothing wrong

- 300 random rules and clients, against a separate model that tries every possibility: what's
  collected, what's undecided and what's asked. Each was also run with `--only`, and through
  `--next-year` twice. They had facts named like keywords, names with colons, " for ", `#`, braces,
  markup and Chinese, a byte-order mark and Windows line ends.
- `--only` with near misses of an id, an empty one, and two. Everyone's folder by other paths, through
  links and with its `.packs` cut short. The desk's folder inside everyone's, around it and copied
  over it. A hundred races with a run for everyone, and eight runs killed part way.
- Next year's file piped into the program.
- Every entry in README.md's table of states, 20,000 clients (3 to 7 seconds), 100,000 properties
  (3 seconds, 900 MB) and a name of a megabyte (4 seconds).
