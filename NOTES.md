# Notes

## Open questions
The spec is a short brief. These are the readings that were chosen, for the owner to confirm.
- **How much is "enough evidence", and how many are "most cells"?** 30 names, in two thirds of the
  hexagons that hold any.
- **Where is a sparse hexagon pulled when its neighbors are short of names too?** It takes all of
  theirs, and the rest at the whole survey's share. That can move it away from its neighbors' share:
  1 of 2 names, beside 5 of 5, is shown as 28% where the survey has 10%. The alternative is to pull
  it toward them alone, however few their names.
- **Should one name be able to color seven hexagons?** It can now, for a rare element. Where the
  survey has 0.5%, one match among seven sparse hexagons shows them all at nearly 4%, in the darkest
  red, though they get no outline. The alternative is to ask more evidence of a rarer element.
- **Is pulling sparse cells enough to stop one name from making a concentration?** Not for a rare
  element, where one name in 30 is still many times the usual share. So a concentration also needs
  three names with the element, and has to be unlikely by chance.
- **May size and color stop at a limit?** The most thickly surveyed tenth of the hexagons are all
  drawn at full size, as the key says, and 5 times the survey's share looks the same as 40 times. The
  alternative is to scale to the largest, which lets one town shrink or fade the rest.

## Rules that must always hold
1. Every place is counted in exactly one hexagon, the one that it lies in, even on a border.
2. A name counts once for an element, however many spellings match.
3. The size that the command chooses leaves most hexagons enough names, or else it says so.
4. A sparse hexagon is pulled toward its neighbors' share, and any other shows its own. If they have
   too few names to lend, the whole survey's share makes up the rest.
5. One name alone never makes a concentration.
6. A district is never outlined just because it was surveyed thickly.
7. An outline goes around connected hexagons that all show a high share, and nothing else. They have
   at least three matches and a high share of their own. No two outlines on a map overlap or touch,
   and only a core may leave out a high hexagon that touches it.
8. Listing a row again never changes the picture, and nor does the order of the rows.
9. An element with no pattern is outlined on at most about one map in 20.

## Other rules that a user would notice
- A place on a border goes to the hexagon on its east. Positions are first rounded to about a
  millimeter.
- The grid is centered on the survey's bounding box, so a new place at the edge can shift it.
- Degrees are flattened by an equal-area projection, with north up at the middle of the survey.
- Headings may be in any case or order. `lat`, `lon`, `long` and `lng` work too, and other columns
  are ignored. A column that's used can't be there twice. If a survey has both kinds of coordinates,
  degrees are used.
- A survey that's separated by semicolons may use decimal commas.
- A row with a blank name or a bad coordinate stops the run, and a wholly blank row is skipped.
  Eastings and northings go up to 100,000 km either way.
- A survey with fewer names than `--evidence` is refused, unless `--width` is given.
- There's a warning if `--width` leaves over a third of the hexagons sparse, or if a place is more
  than five times as far from the middle as nine in ten are. The picture is still drawn. That
  distance is in whole meters if those are under 1,000, and otherwise in tenths of a kilometer. If it
  rounds to 0 m, there's no warning.
- A spelling may have several words, but no punctuation besides hyphens, periods and apostrophes. A
  hyphen has to be at one of its ends or join two words, so `kil- cill` is refused.
- The Turkish ı and İ count as i, in names and in spellings.
- Repeated rows have the same words as a spelling sees them. So Wood's End isn't Woods End, and Kır
  is Kir. They're warned of even if the survey is then refused for having too few names.
- A name may count for several elements. An element can't be listed twice.
- A hexagon with no names isn't drawn, and doesn't connect the hexagons beside it.
- A sparse hexagon can be inside an outline on its neighbors' evidence, with no match of its own.
- Outlines are numbered from the strongest. Equally strong ones in different groups go by their
  groups' first hexagons, reading north to south and west to east.
- `--out` can't be one of the inputs, and is replaced all at once or not at all.
