# Reviews

## 2027-01-07, at ce20e4d

### Bugs, worst first

1. **An answer with a remark after it becomes an employer, and the client is told to bring its W-2.**
   Run examples/rules.txt, with `--out`, on this clients file:

       year: 2026
       client a: Ann
         employer: none — she retired

   Line 3 should be a mistake (exit 1), as it is for `none - she retired`. NOTES.md says that a name
   can't be an answer such as "none", "yes" or "TBD", "even with punctuation or a remark after it".
   The run succeeds with no warning. The letter asks for "Form W-2 from none — she retired", the
   questionnaire asks about tips there, and `--next-year` carries that employer over. Each of these
   gets its W-2 too: `none – she retired`, `none -- she retired`, `None. She retired.`,
   `none: retired`, `none [retired]`, `none this year`, `unknown? ask her`, `TBD – ask spouse`,
   `yes: Acme`, `Yes. Two jobs` and `no other employers`.

2. **A condition that's nested 200 deep is refused.** This one is slight. Give a document the reason
   `when (((…a…))): x`, with 200 pairs of parentheses, or with 200 `not`s before the fact `a`.
   NOTES.md says that these "can be nested 200 deep". The run says "this condition is nested too
   deeply". 199 is accepted.

### For the owner to decide

README.md or NOTES.md allows each of these. I tried them, and each could hurt someone.

- **Two apostrophes make two employers.** With `employer: Macy's`, a pasted `employer: Macy’s` and
  `received: w2 for Macy’s`, the letter still asks for the W-2 from Macy's.
- **Any other text on a list's line is one name.** `Acme, Bolt` gets one W-2, so recording it as
  received settles both jobs. `Acme # left in June` puts the staff's note in the client's letter.
  `NA` and `nobody` are employers.
- **A received document stays received.** After `received: property_tax` for the home, a new
  `rental: 4 Oak` brings no request for that property's bill, and no sheet warns of it. The sample
  rules have this shape.
- **A heading that's commented out with a word before it still hands its lines on.** Under
  `# MOVED client b: Bo`, a leftover `received: photo_id` took the photo ID off the letter of the
  client above, with no warning.
- **A clients file that's cut short can pass.** If it ends at `employer: No`, from "Nordstrom", that's
  read as none, and no W-2 is asked for or about. If only its `year:` line is left, the run succeeds
  and empties the output folder.
- **A file that's saved in the output folder during a run can be lost.** It was in 14 of 60 tries,
  which were spread over a run for 300 clients.
- **The order of reasons can decide whether a run stops.** With README.md's reasons for 20 states and
  one rental, an `always` reason above them gets a pack at once, and below them is too tangled. Facts
  about the client alone can tangle too: `when moved and (l0 or … or l24)`, and then
  `when w0 and not l0` for each of the 25.
- **The limit on work is for each client, so a run can be slow.** README.md's 19 states, for 60 clients
  who each have one rental and an open list, took 64 seconds. With closed lists it took under 0.1.

### What else I tried, and found nothing wrong

- 300 random rules and clients, against a separate model that tries every possibility: what's
  collected, what's undecided and what's asked. Each was also run with `--only`, and through
  `--next-year` twice. They had facts named like keywords, names with colons, " for ", `#`, braces,
  markup and Chinese, a byte-order mark and Windows line ends.
- `--only` with near misses of an id, an empty one, and two. Everyone's folder by other paths, through
  links and with its `.packs` cut short. The desk's folder inside everyone's, around it and copied
  over it. A hundred races with a run for everyone, and eight runs killed part way.
- Next year's file piped into the program.
- Every entry in README.md's table of states, 20,000 clients (3 to 7 seconds), 100,000 properties
  (3 seconds, 900 MB) and a name of a megabyte (4 seconds).

## 2027-01-07, a second look, at a74b75a

The code hasn't changed since the review above, so its findings are still open.

### Bugs

1. **A Turkish name in capitals is a second employer, so a W-2 that was received is asked for again.**
   Few clients will meet this. Run examples/rules.txt, with `--out`, on this clients file:

       year: 2026
       client a: Ann
         employer: Işık Holding
         employer: IŞIK HOLDING
         received: w2 for IŞIK HOLDING

   Line 4 should be a mistake (exit 1), as it is for `Isik Holding` and `ISIK HOLDING`. NOTES.md says
   that names "match whatever their capitals". The run succeeds with no warning, the letter asks for
   "Form W-2 from Işık Holding", and `--next-year` carries both names over. `İpek Tekstil` and
   `ipek tekstil` get two W-2s as well. Without line 4, the `received:` line is refused, as if the
   client had no such employer.

Bug 1 of the review above has another way in. The sheets say "Employer: none besides Acme", and
recording that as `employer: none besides Acme` gets a request for "Form W-2 from none besides Acme".

### For the owner to decide

README.md or NOTES.md allows each of these, or doesn't rule it out. I tried them all.

- **A `due:` or a `contact:` under a document is the whole office's.** README.md names them together
  with `staff`, which is a document's own. In rules with no other `due:`, an indented
  `due: September 15` under a K-1 made the letter say "Please bring the following by September 15"
  for all of its documents. A `contact:` there went into the signature.
- **A `when` or a `staff:` under a `fact` joins the document above that fact.** Below a Form 1098-T,
  I put `fact mortgage: …` and under it `when owns_home: only ask homeowners`. A homeowner was then
  told to bring a Form 1098-T, with "Why: only ask homeowners" and no warning.
- **Two lines that run together can pass.** Take a clients file that ends at `employer: Acme` with no
  line break, and append a file that begins `client b: Bo`. Bo gets no pack, the client above is asked
  for "Form W-2 from Acmeclient b: Bo", and Bo's `received: photo_id` takes the ID off their letter.
- **A rules file that's cut short can pass.** With the sample rules cut above `document w2`, a client
  with an employer was told "There's nothing that we need you to bring". Rules with no documents
  pass too.
- **A note after a client's name is printed.** `client b: Bo # slow payer` gives "Dear Bo # slow payer,".
- **The check for a mistyped mark errs both ways.** `employer: Cash & Carry Overland Park` and
  `Blast Yearbooks` are refused, and following the message's advice doesn't help.
  `Acme (caried-over)` and `Acme (carry forward)` are taken whole as names, and count as this year's.
- **A client with no rentals can stop the run over a rental's document.** `rental: none`, with the
  other facts unknown, is too tangled under
  `for each rental when (s0 or … or s19) and not ((s0 and l0) or … or (s19 and l19))`, where each `s`
  is about the rental and each `l` about the client.
- **Carrying facts over can stop next year's run.** With README.md's reasons for 50 states, a client
  with one rental and a closed list gets a pack, whether or not we know where they live. Once
  `--next-year` has carried the list and where they live, that document is too tangled. `--next-year`
  gives no warning.

### What else I tried, and found nothing wrong

- 12,000 randomly damaged copies of the sample files, with odd names. None crashed. For the 4,097 that
  were accepted, I followed one client's `Record:` lines until nothing was left to bring or ask, and
  ran next year's file under next year's rules.
- Each way to spell or repeat `--out`. Folders with long, hidden or non-UTF-8 names, a file in the
  folder's place, and a client's own folder as the desk's.
- Saving with a limit on file size, with only 24 open files, with umask 000 and with standard output
  closed. Next year's file appended to this year's, which is then refused.
- Files in Windows-1252, in UTF-16 and with old Mac line ends, which are all refused. Capitals in German
  and Greek, and a pasted ligature.
- Other shapes of large rules: 50 reasons that share one fact, for 3,000 rentals; two lists of 30,000
  in one document; 5,000 documents for each of 50 rentals; and 200,000 mistakes. Each took under a
  second.

I didn't see the HTML in a browser.
