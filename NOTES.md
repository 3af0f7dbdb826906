# Notes

## Rules that must always hold
1. The braille is always full size, and has clear paper around it. From Chromium at 100%, with its
   default margins, a page prints at full size, unshifted, on one sheet of its own size.
2. No line crosses another, and there's room for my fingertip between any two separate things.
   A line never comes back to itself, and only comes near its own boxes where it starts and ends.
3. Each party has one key, which is the same on every sheet. It feels like no other party's, and
   never like `to` or `on`.
4. Every obligation is on exactly one sheet. Its line runs from the party that owes to the party that
   is owed, in the texture of its revision.
5. The key comes before the diagrams, and no character of the deal is left out of it.
6. I'm never handed part of a set of pages, or a set with pages left from an older version.
7. An amount that starts with a decimal point never feels like a whole number after a full stop.
8. From draft to draft, a party keeps its key and an obligation keeps its number, on the sheets and in
   the key, and neither ever passes to another. Adding entries to the table never changes a key.
9. No difference goes untold. Every obligation of the previous draft is either there word for word, or
   marked changed or removed with its old wording in the key.
10. With `renamed`, a change of name alone never shows an obligation as changed, added or removed.
11. When the newest draft renames a party, the key has both its names.
12. The key lists each obligation once, in order. Nothing else is among them but each `was` entry,
    directly after its obligation.
13. No letter after a number feels like more of that number, even after a sign such as ½.
14. An amount that fits on a line is never cut. README.md says what an amount is.
15. Saving never opens my folder to anyone new.

## Other rules

### Drafts
- A page break or a lone CR ends a line in either file, as a new line or a soft line break does.
- A party's name can't contain `:` or `->`, and a party can't owe itself. Case follows Unicode's
  default rules, so `Strauss` is `Strauß`, but `Işık` isn't `IŞIK`.
- The oldest draft's obligations are numbered in its order. So without `--after`, inserting one
  renumbers those after it.
- Wording is the same apart from spacing if it has the same words in the same order. So `$1 000` for
  `$1000` is a change, and so is `’` for `'`, even if the table gives both the same cells.
- A new title, or a name in another case, isn't listed under "changes". A party whose name changes
  without a `renamed` line is removed and added, and so are its obligations.
- A draft's renamings all happen at once, so two parties can swap names. A renamed party gives up its
  old name, and needs another `renamed` line to go back to it. If it takes the name of a party that
  isn't renamed too, that one is removed, and the key has the name twice.
- If several parties were last known by one name, `party:` means the one that was listed most recently,
  leaving out any that this draft renames.
- A key is two letters from the party's name where possible, and three once the pairs run out. It
  depends only on the name as it was first spelled, and the parties that appeared before it. One that's
  taken, or is `to` or `on`, gives way to the next choice, so The Owner gets `th`. A draft is refused
  once the three-letter keys run out too, which takes over 18,000 parties in all drafts.

### Braille
- Braille is six-dot and uncontracted. Its dots are 1.5 mm across and 2.5 mm apart, in cells 6 mm apart
  and lines 10 mm apart.
- A number runs on through commas and points, so `.25,.75` has one number sign.
- A sign ends in a number of its own if its cells have the number sign, then no letter or letter sign,
  and end in a digit, apart from commas and points. The German `% 3456-245-356` doesn't.
- A capital that the table doesn't list is the capital sign and the small letter, or just the small
  letter if there's no such sign.
- A character that the table lacks is reported with its file but no line, since it's the table that
  needs mending. The deal's are reported first, and then those shown from the draft before it.
- A table is refused, whatever the deal has in it, if:
  - any two of a to z and 0 to 9 would feel the same, or it has a number sign but no letter sign;
  - a character could be taken for a digit, as when 5% would read as 530, or for the comma or the point
    between two digits, though a sign may spell out a number after its own number sign, as ½ does;
  - after a number, a letter or the sign before it could be taken for a digit, or for what leads to
    one: a comma, a point, the number sign, or part of the table's own ½ or ². So `í 34` is refused
    beside `½ 3456-1-34-12`, where `1íb` would be ½.
- A word that's longer than a line starts on a new one, and is cut with no hyphen:
  - A number that's cut gets its number sign again, which goes before the point if the rest is like `.25`.
  - In an amount, a sign such as ½ is any that Unicode calls a number, or that ends in a number of its
    own. ‰ is a percent sign. A dash isn't a hyphen.
  - Commas and points stay with the digits, currency and percent signs that they touch, if all of those
    fit on a line.
  - A leading point stays with its digit. If the table has a number sign, the point of `No.5` or `...5`
    stays with the character before it. But if `4a` just fills a line, the point of `4a.5` gets its own.

### Pages
- A heading is just "key 1 of 3" or "sheet 1 of 2", and doesn't name the deal.
- The key shows only the textures that the deal uses. Its own words are English, without punctuation.
- A sheet shows only the parties that its lines need, and only the key tells of lines on other sheets.
  A party with no obligations gets a box wherever there's room.
- A box has six lines at most on a sheet. The lines between two parties move to another sheet
  together, and are only split if they didn't all fit as the first lines on a sheet.
- The layout is a search that stops early, so it may use more sheets than the fewest possible. A party
  tends to keep its place from sheet to sheet, but moves if that makes lines shorter.
- A heading, a number or a character that's too wide for the paper is refused. So is a character that
  doesn't fit on a line with the point that has to stay beside it. The message names the deal, even
  if that character is shown from the draft before it.
- The `--out` folder is left alone, with exit code 3, if it's another user's, or if the new one would
  have another group and that would change who may use it.
