# Reviews

The seven bugs below have been mended, and so has printing from Chromium. The owner has settled that a
draft may list a renamed party's old name, or rename a party to another's. The other points are open.

## 2027-01-09, at 20b014f

Four bugs, all in how an amount or a reference reads in the key's braille. None was found in renaming,
comparing, the sheets or saving.

### Bugs, worst first

Each deal is `party: Buyer`, `party: Seller` and `owes: Buyer -> Seller: TEXT`. Each run exits with 0
and no warning, and its printed key is right, so the assistant wouldn't notice. The cells below were
read from the saved dots.

**1. A letter after ½ reads as one more digit.**
- Input: examples/english.table plus `½ 3456-1-34-12`, which NOTES.md allows. TEXT is
  `Pay 12½c a share.`
- Right: ⠼⠁⠃⠼⠁⠌⠃⠰⠉, with the letter sign, as `12c` gets. README.md says that it goes "before a letter
  that would be read as part of a number".
- Got: ⠼⠁⠃⠼⠁⠌⠃⠉, which reads as 12 and 1/23. Likewise `2½ha` is ⠼⠃⠼⠁⠌⠃⠓⠁, or 2 and 1/281. With
  `² 35-3456-12`, `m²a` reads as m to the power of 21.

**2. Amounts that are joined by commas are cut in the middle.**
- Input: examples/english.table and the default paper. TEXT is
  `Pay $250,000,$250,000,$250,000,$250,000,$250,000.`
- Right: a cut between two amounts, as there is when slashes join them. NOTES.md says that an amount
  in a long word "stays whole, with its currency or percent sign, unless the amount itself is longer
  than a line". The exception that the owner accepted is a row of dots, and there's none here.
- Got: one line ends `$250,00`, and the next starts `0,$250,000.` with a new number sign. On A4,
  `Rates of 10.25%,11.25%,12.25%,13.25%.` ends a line with `1` and starts the next with `3.25%.`, and
  `Pay $1,200,000,$1,300,000,$1,400,000 in turn.` parts the last `$` from its digits.

**3. A table is accepted with which § 4a has the same dots as § 4.1.**
- Input: examples/english.table with `letter 256` typed for `letter 56`. The TEXTs are `See § 4a` and
  `See § 4.1`.
- Right: the table is refused. README.md says that one is "if it would make something else feel like
  a number's digits", and NOTES.md says so of a character that could be taken for a digit.
- Got: both are ⠘⠎ ⠼⠙⠲⠁. With `capital 46` and `. 46` instead, `§ 4A` and `§ 4.1` are both ⠘⠎ ⠼⠙⠨⠁.

**4. An amount is cut before its fraction.**
- Input: the table of bug 1, and `--paper a4`. TEXT is `Pay principal-and-interest-at-12½%.`
- Right: `12½%` on one line, by the rule in bug 2.
- Got: one line ends `at-12`, and the next is `½%.`, which reads as a rate of half a percent.

### For the owner to decide

The first five are named in README.md or NOTES.md. Each was tried, and runs with no warning.
- **Leaving out the oldest draft gives a party's key to another.** Run mill-3.deal after mill-2.deal
  alone, and `bu` is Bank Union, where the pages that she already has say that it's the buyer. The
  obligations' numbers move too, while "changes" lists only the renaming. Nothing on the pages says how
  many drafts were given. Should the key say so?
- **A leftover `party: Newco` beside `renamed: Newco -> Falcon` is accepted.** An obligation that
  still says Newco is then shown as removed, and added for a new party `nw`. That's the false change
  that the ticket set out to end. `renamed: Newco -> Seller`, where Seller was already a party, gives
  two parties called Seller. This is the open question in NOTES.md. I'd refuse both.
- **A table may give two currencies the same cells.** With `£ 4-234` typed for `£ 4-123`, `£500` and
  `$500` have the same dots.
- **A change that she can't feel is marked changed.** `Seller's` to `Seller’s`, as a word processor
  does by itself, gives two wordings with the same dots. She's left hunting for a difference.
- **Saving loses a file that's put in the folder during a run,** and makes pages of mode 600 readable
  by all, unless the folder is private. It also replaces a page that has had a shape added by hand.
- **"Whatever its case" follows Unicode's default rules.** `Işık` and `IŞIK` are two parties, so that
  change shows as removed and added. `renamed: Strauss -> Strauß` counts as a change of case, so the
  key doesn't mention it.

### What was tried
- About 3,600 runs on random histories of one to five drafts, on every paper, with renamings, swaps
  and parties that leave and return. Each was compared with a model written for this review, and its
  pages were measured and decoded with test/read_back.py's functions. All agreed.
- Bad `renamed` lines, drafts out of order, a draft after itself, a doubled file, one cut short,
  UTF-16, input from pipes, and a page given as the deal.
- `--out` as a link, a file, and paths with `.` and `..`. Two runs at once into one folder, 60 times,
  half of them with signals sent partway: the folder always held one whole set.
- 18,250 parties (one more is refused), an agent with 2,000 lenders, 60 parties that all owe each
  other, 30 drafts of 2,000 obligations, and a word of 200,000 letters. None took over 3 seconds.
- The row of dots is cut as README.md says. One sheet was looked at in a browser. Nothing was embossed.

### What's called proved
The claims bear out README.md, except in one place. They keep the key's lines in order in each page's
list, but don't say that each line is placed below the one before. No test checks that either, since
test/read_back.py reads lines in the file's order. They did run downward on the 42 pages checked here.

## 2027-01-09, at 1ad02e5

A second review of the same code, which looked where the one above didn't: a table that grows between
drafts, a folder's access rights, printing, and long wordings. It found three more bugs. The four above
are still open. Each run that shows a bug exits with 0 and no warning.

### Bugs, worst first

**1. Adding the letter that the program asks for gives one party's key to another.**
- Input: draft 1 is `party: Ørsted`, `party: Rasmussen Shipping` and
  `owes: Ørsted -> Rasmussen Shipping: Pay $500.` The program says that examples/english.table lacks
  `Ø`, so add `Ø 6-246`. Draft 2 adds `owes: Rasmussen Shipping -> Ørsted: Deliver to Helsingør.` The
  program now says that the table lacks `ø`, so add `ø 246`, and run draft 2 `--after` draft 1.
- Right: the keys stay as in draft 1's pages, where `rs` is Ørsted and `ra` is Rasmussen Shipping. That's
  rule 8 in NOTES.md, which also says that a key "depends only on the name as it was first spelled, and
  the parties that appeared before it". README.md asks for the same table each time, but draft 2 is
  refused with that table, and no entry of it was changed or removed.
- Got: `ør` is Ørsted and `rs` is Rasmussen Shipping, in the key and in the boxes, while "changes" says
  only `added 2`. Obligation 1 was `rs to ra`, and is now `ør to rs unchanged`. So the key that she
  knows as the payer's is now on the party that's paid.

**2. A private folder is opened to its whole group.**
- Input: an `--out` folder of mode 700, with an access control list that lets in one more user, as
  `setfacl -m u:attorney:rx pages` sets. Its group has no rights. Run the program into it again.
- Right: nobody new can read the pages, or the run is refused. README.md says to "keep private pages in
  a private folder, which stays private".
- Got: the list is gone, the folder has mode 750 and the pages 644. So everyone in the folder's group
  may read the deal, and the attorney may not unless she's in it. This was read from the folder's mode
  and attributes, and not tried as another user. A plain folder of mode 700 does stay private.

**3. Other ways to write an amount are cut in a long word too.** These are like bugs 2 and 4 above, but
have no commas between amounts and no `½`. They use examples/english.table and the default paper, with
TEXT as above.
- Right: each amount stays whole, "with its currency or percent sign", as NOTES.md says.
- `Pay principal-plus-accrued-interest-at-3/4%.` ends a line with `3/`, and the next is `4%.`
- `Pay 5-1/4%/6-1/4%/7-1/4%/8-3/4%.` ends a line with `8-`, and the next is `3/4%.`
- `Pay HK$1,200,000/HK$1,300,000/HK$1,400,000.` ends a line with `HK`, and the next is `$1,400,000.`
- `Pay $250m/$300m/$350m/$400m/$450m/$500m.` ends a line with `$450`, and the next starts with `m`.

### For the owner to decide

Each was tried, and gives no warning. All but the first and the last follow from README.md or NOTES.md.
- **Printing from Chromium at 100% shrinks the braille.** With its default margins, a `--paper letter`
  page printed to a letter PDF at 91%, so dots are 1.36 mm and the 10 mm gaps are 9.1 mm. On braille
  paper it was 93%. With no margins, both were full size. The files' sizes are right, but README.md
  says only "100%". I'd at least have it say to turn the margins off.
- **Forgetting `--after` tells her that nothing changed.** mill-2.deal alone lists the lower price and
  the new loan as `unchanged`, since that's the word for an `owes` line. Should they have no such word?
- **A sheet can hide the one line that changed.** On A4, five obligations of Buyer to Seller, the last
  of them changed, give a sheet 1 with four solid lines. Nothing on it says that there's a fifth. In
  random deals, as few as three lines between two parties were split.
- **A new order isn't a change.** Swap "Apply proceeds to fees." with "Then apply the rest to
  principal.", and "changes" says `none`, and the key keeps the old order. In a list of who is paid
  first, the order is the term.
- **A line break in a pasted wording can drop the rest of it.** After `See https:` and a soft break,
  `//x.example within 5 days` is a comment. After `Convey the`, `title: free of liens.` becomes the title.
- **A no-break space doesn't hold an amount together.** On A4, `Pay the sum of about €1 250 000 at
  closing.`, with those in the amount, ends a line with `€1`.
- **Full-width digits read as letters.** With `５ 15` and `０ 245` in the table, as for 5 and 0, `$５００`
  is ⠈⠎⠑⠚⠚, or `$ejj`. A table that gives them their number sign is refused.

### What was tried
- 6,000 random deals of up to 12 parties and 30 obligations, on every paper. All got pages, and no sheet
  left more than one pair's lines unfinished.
- 300 wordings of 60 words, made by running amounts, references and signs together. Every line's dots
  read back as its print. With a letter sign of two cells, a word that's one cell too long and ends in
  `4a` can come out as `4 a` on one line, which seems too rare to count.
- Zero-width and control characters, and a soft hyphen: each is refused by its code.
- Saving with too low a limit on file size, which kept the old pages and left nothing beside them. Also
  folders of several modes, a name of 250 letters, and a full standard output.
- 2,000 changed obligations of 150 words, 3,000 that share 80 words, 20,000 that are the same, and a table
  of 20,000 characters. None took over 4 seconds.
- Nothing was embossed or put on paper. What README.md calls proved wasn't checked again.
