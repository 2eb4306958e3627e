# Notes

## Open questions
- **Should an exact tie in strength always follow the rule for ties?** Today rounding can settle one
  between areas with different counts. In a survey with 44 matches in 92 names, a core of 32 in 32 is
  exactly as strong as its group of 42 in 50, so the group should be outlined, and the core is.
  Comparing exactly would change such maps, and would let `strength` do with one formula.

## Rules that must always hold
1. Every place is counted in exactly one hexagon, the one that it lies in, even on a border.
2. A place counts once for an element if any spelling matches any of its forms, however many do. Each
   form is searched by itself, so a spelling can't run from one into another.
3. The size that the command chooses leaves most hexagons enough names, or else it says so.
4. A sparse hexagon is pulled toward its neighbors' share, and any other shows its own. If they have
   too few names to lend, the whole survey's share makes up the rest.
5. One name alone never makes a concentration. An outline has at least three matches of its own. Those
   of a kind that always has the element don't count toward the three, on the map or in the deals.
6. An outline goes around connected hexagons that all show a high share, and nothing else, and their
   own names have a high share too. No two outlines on a map overlap or touch, and only a core may
   leave out a high hexagon that touches it. With `--kind`, a share is high for the kinds of the names
   that it's a share of, and may be below the survey's.
7. A district is never outlined just because it was surveyed thickly. An element with no pattern is
   outlined on at most about one map in 20. With `--kind`, that's one with no pattern within any kind,
   however unevenly the kinds were collected.
8. Listing a row again never changes the picture, and nor does the order of the rows.
9. The hexagons, their numbers of names and their sizes don't depend on `--kind` or `--also`, nor the
   matches on `--kind`. A single kind changes no color or outline, and an empty column of second forms
   changes no color, outline or caption.
10. A share that's exactly on a threshold reaches it, though an expected share may be rounded by up
    to a billionth.
11. An outline's number never covers an outlined hexagon, another number or any text, or leaves the
    page. A line joins it to its own outline. If there's no room for that, it's left off the map.
12. Every line of text stays within its margins and clear of the next map, and no word is lost.
    That's within the limits about fonts that README.md gives.

## Other rules that a user would notice
### Files
- Headings may be in any case or order. `lat`, `lon`, `long` and `lng` work too, and other columns
  are ignored. A column that's used can't be there twice. If a survey has both kinds of coordinates,
  degrees are used.
- `--kind` and `--also` can't be any of those headings, even one that the survey doesn't use. The page
  names their columns as the survey writes them.
- A survey that's separated by semicolons may use decimal commas.
- A row with a blank name or a bad coordinate stops the run, and a wholly blank row is skipped.
  Eastings and northings go up to 100,000 km either way.
- A survey with fewer names than `--evidence` is refused, unless `--width` is given.
- `--out` can't be one of the inputs, and is replaced all at once or not at all.

### Warnings
- Repeated rows, places at 0, 0 and line breaks inside cells are warned of even if the survey is then
  refused for having too few names, but small kinds aren't. Nothing is if the survey can't be read.
  No warning stops the picture.
- A line break inside a cell is LF or CR. Those in the header, and in blank or repeated rows, count too.
- A place is stray if it's more than five times as far from the middle as nine in ten are. Its distance
  is given in whole meters if those are under 1,000, and otherwise in tenths of a kilometer. If it
  rounds to 0 m, there's no warning.

### Words
- A name may count for several elements. An element can't be listed twice.
- A spelling may have several words, but no punctuation besides hyphens, periods and apostrophes. A
  hyphen has to be at one of its ends or join two words, so `kil- cill` is refused.
- Repeated rows have the same words as a spelling sees them, so Wood's End isn't Woods End. The Turkish
  ı and İ count as i, in names and in spellings, so Kır is Kir.
- Accents are those of Latin, Greek and Cyrillic, and the optional vowel marks of Arabic and Hebrew.
  The Cyrillic й and the Japanese が are letters of their own.

### Kinds
- Kinds' lower-case words are ordered by code point. The order that settles which kind a repeated place
  takes also settles ties in the list of the five largest.
- A kind is shown in the form that's first by code point, once trimmed, of all rows, even repeated
  ones. A kind that's left with no place isn't listed or counted.
- A kind always has the element if all of its names do, even if it has just one, or they only match in
  their second forms.

### The map
- A place on a border goes to the hexagon on its east. Positions are first rounded to about a
  millimeter.
- The grid is centered on the survey's bounding box, so a new place at the edge can shift it.
- Degrees are flattened by an equal-area projection, with north up at the middle of the survey.
- The most thickly surveyed tenth of the hexagons are all drawn at full size, and color stops
  darkening at 5 times the expected share.
- With `--kind`, the color key has all seven colors and no percentages. An element that no name has
  never gets a key.
- A hexagon with no names isn't drawn, and doesn't connect the hexagons beside it.
- A sparse hexagon can be inside an outline on its neighbors' evidence, with no match of its own.
- Outlines are numbered from the strongest. Equally strong ones in different groups go by their
  groups' first hexagons, reading north to south and west to east.
- A number goes as near to its outline as it can, and then as nearly straight above it.
- If several of a place's second forms have the element, and its name doesn't, a caption uses the one
  that's first by code point, once trimmed. Examples that have exactly the same characters are counted
  together, whichever column they're from.
