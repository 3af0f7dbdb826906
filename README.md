# Deal Diagrams for Fingers

Lays out a contract's parties and obligations as SVG pages for raised-line printing. A braille key
comes first. On the sheets after it, each party is a box with a short braille key, and each
obligation is a numbered arrow to the party that is owed. Whatever would cross or crowd another
line moves to another sheet, and nothing is ever shrunk.

## Running it

    stet build
    tmp/main examples/harbor-mill.deal --braille examples/english.table --out pages

This saves `key-1.svg` to `key-3.svg`, `sheet-1.svg` and `sheet-2.svg` in `pages`, and prints the key
as plain text. **Print the pages at 100%, and never "fit to page".** All of the ink is meant to be
raised. To proofread a page, open it in a browser and hover over the braille to see its print.

- `--paper` is `braille` (11.5 by 11 inches, the default), `letter`, `tabloid`, `a4` or `a3`.
- The `--out` folder is made if it's missing, though not the folders above it. Earlier pages in it
  are replaced. If it holds anything else, it's left alone and the run fails.
- The exit code is 1 for a mistake in an input, 2 for a wrong option or a file that can't be read,
  and 3 if the pages couldn't be saved.

## The deal

    title: Sale of a mill
    party: Buyer
    party: Seller
    unchanged: Seller -> Buyer: Convey the mill.
    changed: Buyer -> Seller: Pay $3,600,000 (was $3,800,000).

The title is optional. Each obligation starts with its revision, which sets the texture of its line:
`unchanged` is solid, `changed` is dashed, `added` is a zigzag and `removed` is dotted. List a party
before its obligations. Both files are UTF-8, and skip blank lines and lines that start with `//`.

## The braille table

Each line has a character and its dots, such as `b 12`, `$ 4-234` for two cells, or `b ⠃`. The table
needs a to z, 0 to 9, and every other character in the deal. The entries `capital`, `number` and
`letter` are the signs that go before a capital, before a number, and before a letter that would
be read as part of a number. [examples/english.table](examples/english.table) is uncontracted
English braille. Have a braille reader check it before you rely on it.

## How sure it is

**Proved**
- The layout puts every obligation on exactly one sheet. Drawing it there, between the right boxes
  and in the right texture, is only tested.
- Each party gets one key of two or three cells, and no two keys have the same cells. That the key
  pages and every sheet show that key is only tested.
- The places for a line's braille dots are at least 2.5 mm apart within a cell and 3.5 mm between
  cells. Their size and position in the SVG are only tested.

**Checked on every run,** for each page, before anything is saved
- Separate things are at least 10 mm apart, so no two lines cross. Only a line and its own two boxes
  come closer.
- Braille has 3 mm of clear paper around it, and nothing enters the 12.5 mm margin.

**Only tested**
- Reading the two files, translating to braille, and finding a layout.
- The key comes first, and has every character of the deal.
- After a crash or a full disk, the folder has the old pages or the new ones, and never a mixture.
- test/read_back.py measures and decodes the saved SVG from its shapes, and compares it with the deal.

No page has been tried on an embosser or by a braille reader yet.
