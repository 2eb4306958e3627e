# Notes

## Open questions
None.

## Rules that must always hold
1. Every place is counted in exactly one hexagon, the one that it lies in, even on a border.
2. A place counts once for an element, however many spellings match, in however many of its forms.
3. The size that the command chooses leaves most hexagons enough names, or else it says so.
4. A sparse hexagon is pulled toward its neighbors' share, and any other shows its own. If they have
   too few names to lend, the whole survey's share makes up the rest.
5. One name alone never makes a concentration.
6. A district is never outlined just because it was surveyed thickly.
7. An outline goes around connected hexagons that all show a high share, and nothing else. They have
   at least three matches and a high share of their own. No two outlines on a map overlap or touch,
   and only a core may leave out a high hexagon that touches it. With `--kind`, a share is high for
   the kinds of the names that it's a share of, and may be below the survey's. If all of a kind's
   names have the element, they don't count toward the three, on the map or in the deals.
8. Listing a row again never changes the picture, and nor does the order of the rows.
9. An element with no pattern is outlined on at most about one map in 20. With `--kind`, that's one
   with no pattern within any kind, however unevenly the kinds were collected.
10. `--kind` never changes the hexagons, their counts or their sizes. With only one kind, it doesn't
    change the colors or the outlines either.
11. A share that's exactly on a threshold reaches it, though an expected share may be rounded by up
    to a billionth.
12. `--also` never changes the hexagons, their numbers of names or their sizes, and never loses a
    match. With no second form filled in, it doesn't change the colors, outlines or captions either.
13. Each form of a name is searched by itself, so a spelling can't run from one into another.
14. An outline's number never covers an outlined hexagon, another number or any text, or leaves the
    page. A line joins it to its own outline. If there's no room for that, it's left off the map.
15. Every line of text stays within its margins and clear of the next map, and no word is lost.
    That's within the limits about fonts that README.md gives.

## Other rules that a user would notice
- A place on a border goes to the hexagon on its east. Positions are first rounded to about a
  millimeter.
- The grid is centered on the survey's bounding box, so a new place at the edge can shift it.
- Degrees are flattened by an equal-area projection, with north up at the middle of the survey.
- Headings may be in any case or order. `lat`, `lon`, `long` and `lng` work too, and other columns
  are ignored. A column that's used can't be there twice. If a survey has both kinds of coordinates,
  degrees are used.
- A survey that's separated by semicolons may use decimal commas.
- A row with a blank name or a bad coordinate stops the run, and a wholly blank row is skipped.
  Eastings and northings go up to 100,000 km either way.
- A line break inside a cell is LF or CR. Those in the header, and in blank or repeated rows, are
  warned of too. The warning is given if the survey is then refused for having too few names, but not
  if it can't be read.
- A survey with fewer names than `--evidence` is refused, unless `--width` is given.
- There's a warning if `--width` leaves over a third of the hexagons sparse, or if a place is more
  than five times as far from the middle as nine in ten are. The picture is still drawn. That
  distance is in whole meters if those are under 1,000, and otherwise in tenths of a kilometer. If it
  rounds to 0 m, there's no warning.
- A spelling may have several words, but no punctuation besides hyphens, periods and apostrophes. A
  hyphen has to be at one of its ends or join two words, so `kil- cill` is refused.
- The Turkish ı and İ count as i, in names and in spellings.
- Accents are those of Latin, Greek and Cyrillic, and the optional vowel marks of Arabic and Hebrew.
  The Cyrillic й and the Japanese が are letters of their own.
- A spelling has to keep all of a name's letters such as æ and ð, or none. So `sæfjorður` and
  `saefjordur` find Sæfjörður, and `sæfjordur` doesn't.
- Repeated rows have the same words as a spelling sees them. So Wood's End isn't Woods End, and Kır
  is Kir. They're warned of even if the survey is then refused for having too few names.
- A name may count for several elements. An element can't be listed twice.
- The most thickly surveyed tenth of the hexagons are all drawn at full size, and color stops
  darkening at 5 times the survey's share, or with `--kind` the expected one.
- A hexagon with no names isn't drawn, and doesn't connect the hexagons beside it.
- A sparse hexagon can be inside an outline on its neighbors' evidence, with no match of its own.
- Outlines are numbered from the strongest. Equally strong ones in different groups go by their
  groups' first hexagons, reading north to south and west to east.
- A number goes as near to its outline as it can, and then as nearly straight above it. One that's
  left off a crowded map gets no warning.
- A long chain of chance neighbors can bury a faint spot, if it passes whole and is stronger than the
  spot's core.
- `--kind` and `--also` can't be any of the headings for names or coordinates, such as `lng`, even one
  that the survey doesn't use. The page names their columns as the survey writes them.
- A kind with just one name always has the element if that name does, so it's not among an outline's
  three matches. Matches in second forms count in deciding whether all of a kind's names have it.
- If several of a place's second forms have the element, and its name doesn't, a caption uses the one
  that's first by code point, once trimmed. Examples are counted together only if they have exactly
  the same characters, whichever column they're from.
- Kinds are ordered by their lower-case words, by code point, with (blank) last. That settles which
  kind a repeated place takes, and ties in the list of the five largest.
- A kind is shown in the form that's first by code point, once trimmed, of all rows, even repeated
  ones. A kind that's left with no place isn't listed or counted.
- With `--kind`, the color key has all seven colors and no percentages. An element that no name has
  gets no key, with or without it.
- The warning of small kinds isn't given if the survey is refused for having too few names.
- `--out` can't be one of the inputs, and is replaced all at once or not at all.
