# hexnames

Maps where a word is unusually common in place names, allowing for how thickly each district was
surveyed. It makes an SVG picture with one map of hexagons for each element, such as "church".

- A hexagon's **area** shows its number of names.
- Its **color** shows the element's share of them: blue below the whole survey's share, and yellow
  to dark red above it. In a browser, point at a hexagon to see its counts.
- **Outlines** mark connected concentrations. Each has a caption with its commonest names, so you
  can see whether the spellings found what you meant.

## Try it
This builds the command, and maps a survey of an invented island:

    stet build
    python3 examples/invent_survey.py > tmp/survey.csv
    tmp/main tmp/survey.csv examples/elements.txt --out tmp/map.svg

| Option | What it does |
|-|-|
| `-o`, `--out FILE` | Saves the picture. Without it, the picture is printed. |
| `--title TEXT` | Sets the page's heading. |
| `--evidence NAMES` | Sets how many names a hexagon needs, which is 30 by default. Fewer give a finer but noisier map. |
| `--width METERS` | Sets the distance between a hexagon's flat sides, in place of having it chosen. |

It exits with 1 for a mistake in the input, 2 for a wrong option or a file that can't be read, and 3
if the picture can't be written. Two million names take about 6 seconds and 450 MB.

## The input
**The survey** is a UTF-8 CSV file, separated by commas, semicolons, tabs or bars. It needs a `name`
column, and either `latitude` and `longitude` in degrees, or `easting` and `northing` in meters.

    name,latitude,longitude
    Kilmore,53.99,-7.41

**The elements** have a line each, and `#` starts a comment.

    church: kil-, cill, temple-, -kirk

| Spelling | Finds | As in |
|-|-|-|
| `cill` | a whole word | Cill Dara |
| `kil-` | the start of a word | Upper Kilmore |
| `-kirk` | the end of a word | Falkirk |
| `-kil-` | any part of a word | Ballykilmore |

Case and punctuation are ignored. So are accents, unless the spelling has some: `dun` finds Dún, but
`-ö` doesn't find Örebro.

## How it decides
- **Size.** It takes the narrowest round width that leaves two thirds of the occupied hexagons with
  enough names, and puts no more than about 48 across the map.
- **Sparse hexagons.** One that's short of names borrows the rest at its six neighbors' combined
  share. If they have too few as well, the remainder comes at the whole survey's share.
- **Concentrations.** Touching hexagons form a group if each has at least 1.5 times the survey's
  share, or is halfway from it to 100%. A group is outlined if its own names reach that share too,
  at least three have the element, and it beats chance. For that, the element is dealt out at random
  among the names 199 times, and the group must be stronger than the best group of 190 deals. So an
  element with no pattern is outlined on at most about one map in 20.

## What's proved
- Every point on the flat map lies in exactly one hexagon, even on a border, and is counted there.
- A hexagon's count for an element is the number of its names that match, so each counts once.
- A width that the command chooses leaves at most a third of the occupied hexagons sparse.
- Given a hexagon's counts and its neighbors': with enough names it keeps its own share. If it's
  sparse, and they have enough to lend, it moves toward their share and never past it. A lone match
  among them lifts it no more than one name in 30 (the evidence) above the survey's share.
- Every concentration holds at least three names with the element, and a greater share of it than
  the whole survey has.

## What's only tested
Reading the files, flattening the globe, matching spellings and finding each hexagon's neighbors.
That a width is found, and is the narrowest. That real concentrations are found, that they're
connected, and how often chance makes one. Passing the counts from step to step, and all of the
drawing, including the outlines.
