# Deal Diagrams for Fingers

This program turns a list of a contract's parties and obligations into diagrams that a blind attorney
can read by touch. Her assistant writes the list, runs one command, and prints the pages in raised ink.

## A first deal

The file [examples/sale.deal](examples/sale.deal) has two parties, and each owes the other something:

    title: Sale of a mill
    party: Buyer
    party: Seller
    unchanged: Seller -> Buyer: Convey the mill.
    changed: Buyer -> Seller: Pay $3,600,000 (was $3,800,000).

From the top of this project, build the program and give it the deal, a braille table and a folder:

    stet build
    tmp/main examples/sale.deal --braille examples/english.table --out pages

It saves the pages in that folder, and prints their key as plain text:

    Sale of a mill

    parties
    bu Buyer
      on sheet 1
    se Seller
      on sheet 1

    lines
    an arrow points to the party that is owed
    solid means unchanged
    dashed means changed

    obligations
    1 se to bu unchanged sheet 1
      Convey the mill.
    2 bu to se changed sheet 1
      Pay $3,600,000 (was $3,800,000).

    Saved 2 pages in pages.

The first page, `pages/key-1.svg`, is that key in braille. The second, `pages/sheet-1.svg`, is the
diagram. There each party is a box that holds its short key, such as `bu`, and each obligation is a
numbered arrow to the party that is owed. In a larger deal, such as
[examples/harbor-mill.deal](examples/harbor-mill.deal), whatever would cross or crowd another line moves
to another sheet. Nothing is ever shrunk.

## Writing a deal

A deal has an optional `title` line, a `party` line for each party, and a line for each obligation.
List a party before its obligations. The file is UTF-8, and blank lines and lines that start with `//`
are skipped.

An obligation's line starts with its revision, which sets the texture of its arrow: `unchanged` is
solid, `changed` is dashed, `added` is a zigzag and `removed` is dotted. Then it says who owes whom, and
what is owed. A line that starts with `owes` has no revision mark, and is drawn as unchanged.

The table says how to write each character in braille. [examples/english.table](examples/english.table)
is uncontracted English braille. Have a braille reader check it before you rely on it.

## Printing the pages

Choose the size with `--paper`, which is `braille` (11.5 by 11 inches, the default), `letter`,
`tabloid`, `a4` or `a3`. **Print the pages at 100%, and never "fit to page".** In Chromium, leave the
margins at their default, since each page asks for its own paper size and no margins. All of the ink is
meant to be raised. To proofread a page, open it in a browser and hover over the braille to see its
print.

## Comparing drafts

The program can work out the revisions for you. Write each draft with `owes` lines, and give `--after`
once for each earlier draft, oldest first.

    tmp/main examples/mill-2.deal --after examples/mill-1.deal --braille examples/english.table --out pages

[Draft 2](examples/mill-2.deal) lowers the price, drops Dana Reyes, and puts a bank and its loan at
the top. Buyer keeps the key `bu`, and the obligations of [draft 1](examples/mill-1.deal) keep their
numbers. The key has this before its parties:

    changes
    since Mill, draft 1
    changed 2
    added 4
    removed 3
    parties added ba
    parties removed dr

It ends with the obligations:

    obligations
    1 se to bu unchanged sheet 1
      Convey the mill.
    2 bu to se changed sheet 1
      Pay $3,600,000 at closing.
    2 was
      Pay $3,800,000 at closing.
    3 dr to bu removed sheet 1
      Not compete for 5 years.
    4 ba to bu added sheet 1
      Lend $3,000,000.

**Give every earlier draft each time, in the same order.** Nothing is stored between runs, so keys
and numbers only carry over through those files.

## Renaming a party

In the draft where a party's name changes, write this in place of its `party` line, as
[draft 3](examples/mill-3.deal) does:

    renamed: Buyer -> Falcon Holdings LLC

That draft's obligations use the new name, and later drafts list it with `party`.

    tmp/main examples/mill-3.deal --after examples/mill-1.deal --after examples/mill-2.deal --braille examples/english.table --out pages

The party keeps its key, in its boxes too, and its place among the parties. The key has both names:

    changes
    since Mill, draft 2
    parties renamed bu

    parties
    bu Falcon Holdings LLC
      on sheet 1
    bu was
      Buyer
    se Seller
      on sheet 1
    ba Bank Union
      on sheet 1

## What is proved and what is only tested

A proof covers every run that makes pages, while a test covers only the cases that it tries. In short,
it's proved that the lines keep their distance, that every obligation is drawn once and listed in the
key, and that keys and numbers carry over through the drafts that you give. It's only tested that the
braille reads as the print does. No page has been tried on an embosser or by a braille reader yet.

### Proved

The proofs start from the drafts and the table as they were read, and stop at the shapes and braille
cells that each page is to have.

These rules hold on the sheets:
- Separate things are at least 10 mm apart, so no two lines cross. Here and in the key, braille has
  3 mm of clear paper around it, and nothing enters the 12.5 mm margin.
- A line goes straight out from the box of the party that owes, and points straight at the box of the
  party that is owed. Its other straight parts and its number keep 10 mm from each box. Two parts of
  one line are 10 mm apart unless they meet at a corner.
- Every obligation is on exactly one sheet, with its own number, an arrowhead and its revision's
  thickness of stroke or size of dot. It's only tested that the number is beside its line, and that
  the line is an unbroken run of solid ink, dashes, zigzags or dots.
- Every party of the deal has a box on some sheet. Each of a party's boxes has the same key of two or
  three cells. No key has the same cells as another party's, or as the word `to` or `on`.

These rules hold for the key:
- It has the title. It has each party's key and name, and lists exactly the sheets that have its box.
  It has each obligation's number, parties, revision and text, and says which sheet it's on.
- It ends with the obligations, each once and in order. Nothing else is among them but each `was`
  entry, directly after its obligation.
- If the newest draft renames a party, and changes more than the case, the entry with its new name is
  directly followed by one with its name as the previous draft spelled it.
- Its pages come before the sheets. Breaking it into lines and pages loses, repeats or reorders no
  character other than spaces. That each line is then placed below the one before is neither proved
  nor tested.
- If every word of a name or a wording fits on a line, breaking it into lines cuts no word and joins
  none. It's only tested that the spaces then reach the page, and where a longer word is cut.

These rules hold from one draft to the next:
- Every party keeps its key, even if it's renamed. No newcomer gets a key that any party has had.
- An obligation that isn't marked added has the number and the parties of one in the draft before. An
  added one has a number above all that were used. No two have the same number.
- What both drafts say word for word, between the same parties, is marked unchanged as many times as
  both say it. A renamed party counts as the same party, so a change of name alone marks no obligation.
- Every obligation of the previous draft is there under its number: word for word, or marked changed
  or removed with its old wording in the key. Leave out the removed ones, and the rest are exactly the
  newest draft's.
- The list under "changes" is only tested. So is the guess at which old wording a new one replaces.

A run only succeeds if it has saved a file for every page.

### Checked on every run

- The search for a layout isn't proved. A sheet measures each box and line that it proposes, and a
  line that would be too close waits for another sheet. The clearances above are proved from that.
- Each page is measured again before it's saved. It's proved that no deal can fail that check.

### Only tested

- Reading the files and translating print to cells are only tested. That includes a party's key feeling
  the same in the key as in its box.
- Turning cells into dots, and shapes into SVG, is only tested. The places for dots are proved to be at
  least 2.5 mm apart within a cell and 3.5 mm between cells, but their size and position in the file
  aren't.
- The code and the proofs share the measuring, and the limits of 10, 3 and 12.5 mm. So only tests show
  that those are right.
- Tests show that a valid deal gets pages at all, and on few sheets. The search's last resort is tried
  on every paper, with every width of number up to 12 cells.
- Generated runs of drafts, with and without renamings, are compared with a slow model. That covers
  which obligations match, that a key is its party's first free choice, which dropped parties are still
  drawn, and who returns under a name that several parties have had.
- Examples test the key's list of changes, its samples of the textures, the key that's printed as plain
  text, the messages for a bad renaming, and that the drafts are taken in the order given.
- Generated names and tables show that adding entries to the table changes no key.
- Generated words are judged by a slow model of where a word may be cut. They show that an amount stays
  whole, and that a decimal point and a full stop don't pass for each other.
- Tests show that a table is refused if a digit takes several cells, or if it would make something else
  feel like a number's digits. No generated table that's accepted lets a letter feel like more of a
  number.
- Tests show that the files sort in reading order, and that a folder with other files in it is left
  alone. After a simulated crash or a full disk, the folder has the old pages or the new ones, and never
  a mixture.
- test/access.py saves into real folders with many modes and lists, and nobody gains a right to one.
  It works that out from the mode and the list, and doesn't try it as another user.
- test/read_back.py measures and decodes the saved SVG from its shapes, and compares it with the deal.
  That covers every character of the English table, and terms such as `$3,600,000`, `$.01`, `6.5%`
  and `§ 2.1(b)`. It reads a comparison of three drafts too, and one with renamed parties.
- test/print.py prints to PDF from Chromium on each paper. Every shape lands within 0.14 mm of its
  place, which is Chromium's own rounding, on one sheet. No other browser has been tried.
- test/large.py runs deals of 5,000 obligations, and one of 5,000 renamed parties.

## The fine print

### Limits

The program gives no warning of any of these.
- A new order of obligations isn't a change. If the order is itself a term, as in a list of who is paid
  first, put it in the wording.
- Without `--after`, every `owes` line reads `unchanged`, even in a draft that has changed.
- Leaving out the oldest draft can give a party's key to another, and can renumber the obligations.
- A soft line break ends a wording, and what follows may be taken for a comment or a title. Text that's
  pasted from a word processor can have such breaks.
- A table may give two currencies the same cells, so that `£500` feels like `$500`. The English table
  has the same cells for `?` and `“`, for `'` and `’`, and for `–` and `—`.
- Full-width digits, such as `５`, aren't read as digits. They get no number sign, and can feel like
  letters.

### The folder and the exit codes

- The `--out` folder is made if it's missing, though not the folders above it. Earlier pages in it are
  replaced, even if they were edited by hand. If it holds anything else, even a drawing that's named
  like a page, it's left alone and the run fails. It can't be a link or `.`. The whole folder is swapped
  for a new one, so a file that's put in it during a run is lost.
- Replacing pages resets their permissions, and the folder's group-write and setgid bits. So keep
  private pages in a private folder, which stays private.
- A folder with an access control list, even an inherited one, is left alone and the run fails, since
  the list can't be kept. So is one that its group may use, if the folder above would give it a default
  list. To share pages with one user, put the list on the folder above, as with
  `setfacl -m u:attorney:rx deal` and `--out deal/pages`. Only Linux's POSIX lists are seen, so those
  of a Mac or an NFSv4 share may be lost.
- The exit code is 1 for a mistake in an input, 2 for a wrong option or a file that can't be read,
  and 3 if the pages couldn't be saved. Exit code 101 with a complaint about standard output comes
  after the pages are saved, so only the printed key is lost.

### How drafts are compared

Only the newest draft is drawn, with what it dropped from the draft just before. The table needs only
the characters that are shown. If nothing changed, the list of changes says `none`. Only the oldest
draft may have revision marks. Its `removed` lines use up their numbers, but count as gone.

Parties match by name, whatever its case, unless they're renamed. A newcomer gets a key that no party
has had, and one that returns has its old key. Each draft's obligations are compared with those of the
draft just before, and two can match only if the same party owes the same party.
1. Those with the same wording, apart from spacing, are `unchanged`, wherever they stand.
2. Of the rest, two are `changed` if they share at least half of the distinct words of whichever has
   fewer. Pairs that share the most match first. Words are what stands between spaces, so `rent`,
   `Rent` and `rent.` all differ.
3. What's left is `added` or `removed`. An added one gets a number that has never been used, even if
   it was in an older draft.

Ties go to the lowest earlier number, and then to the first line in the later draft.

**Step 2 is a guess.** It can take two unrelated obligations for one that changed, as with "Give
notice." and "Give access.", or show a thorough rewrite as removed and added. Either way, the key has
both wordings.

### Keys and renamed parties

Entries may be added to the table between drafts, and no key changes. Keys use only a to z: a name's
accents are dropped and its other letters are skipped, so Ørsted is `rs`. A name with no letters left
takes the first free key from `aa`. **Older keys with other letters, such as `ør`, change this once,**
and so can the keys of parties listed after them. Tell the reader if her pages have such a key.

A renamed party's obligations are compared as if its name had never changed, but a new name in their
wording is a change like any other. Only the newest draft's renamings are mentioned.

A `renamed` line is a mistake if the draft just before doesn't list the old name, whatever its case, or
if another line renames the same party. In the oldest draft, or without `--after`, the line is the same
as `party` with the new name. A renaming that only changes the case isn't mentioned. A draft may still
list a renamed party's old name, or rename a party to another's name. Either way there are two parties,
with two keys.

### The braille table

Each line has a character and its dots, such as `b 12`, `$ 4-234` for two cells, or `b ⠃`. The table
needs a to z and 0 to 9, at one cell each, and every other character in the deal. The entries
`capital`, `number` and `letter` are the signs that go before a capital, before a number, and before
a letter that would be read as part of a number. A sign may take several cells. Give the number sign
in its own entry, since a table that puts it into a digit is refused. Like a deal, the table is UTF-8,
and may have blank lines and comments.

A point starts a number when a digit comes directly after it, and neither a letter nor another point
comes directly before it. The number sign then goes before the point, and isn't repeated after it, so
`$.01` is ⠈⠎⠼⠲⠚⠁. The points of `No.5` and `...5` don't start a number, even where a long word is cut,
and a point inside a number, as in `2.1`, gets no sign.

After a sign that ends in a number of its own, such as `½ 3456-1-34-12` or `² 35-3456-12`, the letter
sign goes just where it would after a digit, so `12½c` is ⠼⠁⠃⠼⠁⠌⠃⠰⠉. A digit after such a sign gets
its own number sign.

A table is refused if a letter after a number could feel like more of that number, as `4a` would feel
like `4.1` with `letter 256`. The message names the sign at fault.

### Long words and amounts

Only a word that's longer than a line is cut. A line holds 42 cells on braille paper, and 29 on A4.

An amount is an unbroken run of digits, signs such as ½, letters, and currency and percent signs, with
at least one digit or such sign. It includes a leading point, and a single comma, point, slash or
hyphen between two digits or such signs, as in `8-3/4%`. **One that fits on a line is never cut.** A
longer one is cut beside a letter, slash or hyphen, leaving whole each part between those that fits on
a line.

That rule is the limit. Anything else ends an amount, so a line can end at a space in `€1 250 000`, even
a no-break one. A list such as `1,000,2,000` is all one part, so if it's longer than a line, it may be
cut anywhere.

## Finding your way in the code

A run starts in src/main.stet, and goes through these files in src/:
1. deals.stet reads each draft. table_reading.stet reads the table, table_checks.stet refuses one that
   could mislead, and braille.stet translates with it.
2. drafts.stet compares the drafts, with rosters.stet and keys.stet for the parties, and matching.stet
   for the obligations.
3. booklet.stet makes the pages. layout.stet plans the sheets, and diagrams.stet draws them. legend.stet
   words the key, and typesetting.stet sets it, with wrapping.stet and cutting.stet to break its lines.
4. saving.stet guards the folder, and saves each page as svg.stet writes it.

Tests sit beside the code, and those in src/main.tests and src/runs/ run the whole command. Before
you commit, run `stet prove --thorough` and `stet test --thorough --scripts`. [NOTES.md](NOTES.md) has
the rules that must always hold, and the smaller ones that this page leaves out.
