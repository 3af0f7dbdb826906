# Reviews

## 2027-01-09, at 20b014f

Four bugs, all in how an amount or a reference reads in the key's braille. None was found in renaming,
comparing, the sheets or saving.

### Bugs, worst first

Each deal is `party: Buyer`, `party: Seller` and `owes: Buyer -> Seller: TEXT`. Each run exits with 0
and no warning, and its printed key is right, so the assistant wouldn't notice. The cells below were
read from the saved dots.

**1. A letter after ½ reads as one more digit.**
- Input: examples/english.table plus `½ 3456-1-34-12`, which NOTES.md allows. TEXT is
  `Pay 12½c a share.`
- Right: ⠼⠁⠃⠼⠁⠌⠃⠰⠉, with the letter sign, as `12c` gets. README.md says that it goes "before a letter
  that would be read as part of a number".
- Got: ⠼⠁⠃⠼⠁⠌⠃⠉, which reads as 12 and 1/23. Likewise `2½ha` is ⠼⠃⠼⠁⠌⠃⠓⠁, or 2 and 1/281. With
  `² 35-3456-12`, `m²a` reads as m to the power of 21.

**2. Amounts that are joined by commas are cut in the middle.**
- Input: examples/english.table and the default paper. TEXT is
  `Pay $250,000,$250,000,$250,000,$250,000,$250,000.`
- Right: a cut between two amounts, as there is when slashes join them. NOTES.md says that an amount
  in a long word "stays whole, with its currency or percent sign, unless the amount itself is longer
  than a line". The exception that the owner accepted is a row of dots, and there's none here.
- Got: one line ends `$250,00`, and the next starts `0,$250,000.` with a new number sign. On A4,
  `Rates of 10.25%,11.25%,12.25%,13.25%.` ends a line with `1` and starts the next with `3.25%.`, and
  `Pay $1,200,000,$1,300,000,$1,400,000 in turn.` parts the last `$` from its digits.

**3. A table is accepted with which § 4a has the same dots as § 4.1.**
- Input: examples/english.table with `letter 256` typed for `letter 56`. The TEXTs are `See § 4a` and
  `See § 4.1`.
- Right: the table is refused. README.md says that one is "if it would make something else feel like
  a number's digits", and NOTES.md says so of a character that could be taken for a digit.
- Got: both are ⠘⠎ ⠼⠙⠲⠁. With `capital 46` and `. 46` instead, `§ 4A` and `§ 4.1` are both ⠘⠎ ⠼⠙⠨⠁.

**4. An amount is cut before its fraction.**
- Input: the table of bug 1, and `--paper a4`. TEXT is `Pay principal-and-interest-at-12½%.`
- Right: `12½%` on one line, by the rule in bug 2.
- Got: one line ends `at-12`, and the next is `½%.`, which reads as a rate of half a percent.

### For the owner to decide

The first five are named in README.md or NOTES.md. Each was tried, and runs with no warning.
- **Leaving out the oldest draft gives a party's key to another.** Run mill-3.deal after mill-2.deal
  alone, and `bu` is Bank Union, where the pages that she already has say that it's the buyer. The
  obligations' numbers move too, while "changes" lists only the renaming. Nothing on the pages says how
  many drafts were given. Should the key say so?
- **A leftover `party: Newco` beside `renamed: Newco -> Falcon` is accepted.** An obligation that
  still says Newco is then shown as removed, and added for a new party `nw`. That's the false change
  that the ticket set out to end. `renamed: Newco -> Seller`, where Seller was already a party, gives
  two parties called Seller. This is the open question in NOTES.md. I'd refuse both.
- **A table may give two currencies the same cells.** With `£ 4-234` typed for `£ 4-123`, `£500` and
  `$500` have the same dots.
- **A change that she can't feel is marked changed.** `Seller's` to `Seller’s`, as a word processor
  does by itself, gives two wordings with the same dots. She's left hunting for a difference.
- **Saving loses a file that's put in the folder during a run,** and makes pages of mode 600 readable
  by all, unless the folder is private. It also replaces a page that has had a shape added by hand.
- **"Whatever its case" follows Unicode's default rules.** `Işık` and `IŞIK` are two parties, so that
  change shows as removed and added. `renamed: Strauss -> Strauß` counts as a change of case, so the
  key doesn't mention it.

### What was tried
- About 3,600 runs on random histories of one to five drafts, on every paper, with renamings, swaps
  and parties that leave and return. Each was compared with a model written for this review, and its
  pages were measured and decoded with test/read_back.py's functions. All agreed.
- Bad `renamed` lines, drafts out of order, a draft after itself, a doubled file, one cut short,
  UTF-16, input from pipes, and a page given as the deal.
- `--out` as a link, a file, and paths with `.` and `..`. Two runs at once into one folder, 60 times,
  half of them with signals sent partway: the folder always held one whole set.
- 18,250 parties (one more is refused), an agent with 2,000 lenders, 60 parties that all owe each
  other, 30 drafts of 2,000 obligations, and a word of 200,000 letters. None took over 3 seconds.
- The row of dots is cut as README.md says. One sheet was looked at in a browser. Nothing was embossed.

### What's called proved
The claims bear out README.md, except in one place. They keep the key's lines in order in each page's
list, but don't say that each line is placed below the one before. No test checks that either, since
test/read_back.py reads lines in the file's order. They did run downward on the 42 pages checked here.
