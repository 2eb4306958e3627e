# Notes

## Open questions
The spec is a short brief. These are the readings that were chosen, for the owner to confirm.
- **How much is "enough evidence", and how many are "most cells"?** 30 names, in two thirds of the
  hexagons that hold any.
- **Is pulling sparse cells enough to stop one name from making a concentration?** Not for a rare
  element, where one name in 30 is still many times the usual share. So a concentration also needs
  three names with the element, and has to be unlikely by chance.
- **Are two rows with the same name and coordinates one place?** They count as two, since fields
  often share a name and are given their townland's coordinates.

## Rules that must always hold
1. Every place is counted in exactly one hexagon, the one that it lies in, even on a border.
2. A name counts once for an element, however many spellings match.
3. The size that the command chooses leaves most hexagons enough names, or else it says so.
4. A sparse hexagon is pulled toward its neighbors' share, and any other shows its own.
5. One name alone never makes a concentration.
6. A district is never outlined just because it was surveyed thickly.
7. An outline goes around one connected group of hexagons, and nothing else.
