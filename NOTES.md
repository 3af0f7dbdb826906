# Notes

## Open questions about the spec
- **How wide is a fingertip?** The spec gives no sizes. We keep 10 mm between separate things, and
  use braille with 1.5 mm dots, 2.5 mm apart, in cells 6 mm apart and lines 10 mm apart. No page has
  been tried on an embosser or by a braille reader yet.
- **Which revisions are there?** The spec only says "which ones changed". We tell four apart:
  unchanged, changed, added and removed. A removed obligation is still drawn.
- **Does "on every sheet" put every party on every sheet?** We read it as "the same key wherever the
  party appears". A sheet shows only the parties that its lines need.

## Rules that must always hold
1. The braille is always full size, and has clear paper around it.
2. No line crosses another, and there's room for my fingertip between any two separate things.
3. Each party has one key, which feels like no other party's and is the same on every sheet.
4. Every obligation is on exactly one sheet. Its line runs from the party that owes to the party that
   is owed, in the texture of its revision.
5. The key comes before the diagrams, and no character of the deal is left out of it.
6. I'm never handed part of a set of pages, or a set with pages left from an older version.
