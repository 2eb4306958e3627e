# hexnames

Maps where a word is unusually common in place names, allowing for how thickly each district was
surveyed. It makes an SVG picture with one map of hexagons for each element, such as "church".

- A hexagon's **area** shows its number of names.
- Its **color** shows the element's share of them: blue below the whole survey's share, and yellow
  to dark red above it. With `--kind`, it's compared with the share that's expected for their kinds.
  In a browser, point at a hexagon to see its counts.
- **Outlines** mark connected concentrations. Each has a caption with its commonest names, so you
  can see whether the spellings found what you meant.

Only an outline is evidence. One name of a rare element can color hexagons dark red, and a higher
`--evidence` calms such a map.

## Try it
This builds the command, and maps a survey of an invented island:

    stet build
    python3 examples/invent_survey.py > tmp/survey.csv
    tmp/main tmp/survey.csv examples/elements.txt --out tmp/map.svg

| Option | What it does |
|-|-|
| `-o`, `--out FILE` | Saves the picture. Without it, the picture is printed. |
| `--title TEXT` | Sets the page's heading. |
| `--evidence NAMES` | Sets how many names a hexagon needs, which is 30 by default. Fewer give a finer but noisier map. |
| `--width METERS` | Sets the distance between a hexagon's flat sides, in place of having it chosen. |
| `--kind COLUMN` | Compares each name with its own kind, which this column of the survey gives. |
| `--also COLUMN` | Searches a second form of each name too, which this column of the survey gives. |

It exits with 1 for a mistake in the input, 2 for a wrong option or a file that can't be read, and 3
if the picture can't be written. Two million names take about 6 seconds and 600 MB, or 1 GB if each
has a second form.

## The input
**The survey** is a UTF-8 CSV file, separated by commas, semicolons, tabs or bars. It needs a `name`
column, and either `latitude` and `longitude` in degrees, or `easting` and `northing` in meters.

    name,latitude,longitude
    Kilmore,53.99,-7.41

**A lone `"` isn't read as a ditto mark.** In CSV it opens a quoted cell, which runs to the next `"`,
so the rows between are lost. If any cell has a line break inside it, in any column, a warning says
how many do and where the first starts. The picture is still drawn, without those rows.

In degrees, a row at 0, 0 is refused, since that usually means unknown. In meters it may be a real
origin, so it's mapped, with a warning if two or more places are exactly there.

Rows are one place if their coordinates are equal as numbers and their names have the same words,
ignoring case and punctuation but not accents. It counts once, under the form of its name that's
first by Unicode code point, and a warning says how many rows were left out. Different names at one
position still count separately, and so do equal names at different positions, however close. So if
merged surveys spell a place differently, or give it other coordinates, it counts twice, and chance
is outlined more often.

**The elements** have a line each, and `#` starts a comment.

    church: kil-, cill, temple-, -kirk

| Spelling | Finds | As in |
|-|-|-|
| `cill` | a whole word | Cill Dara |
| `kil-` | the start of a word | Upper Kilmore |
| `-kirk` | the end of a word | Falkirk |
| `-kil-` | any part of a word | Ballykilmore |

Case is ignored. So are accents, unless the spelling has some: `dun` finds Dún, but `-ö` doesn't find
Örebro. The likes of æ, œ, ð, ə, ø and ł are letters, so `sæbol` finds Sæból, and `-ø` doesn't find
Samso. Plain letters find them too: `straet` finds Stræt, though `stræt` doesn't find Straet.

Punctuation separates words as a space does, so `wood` finds Wood's End, and `woods` doesn't. A word
only goes on where the hyphen is right beside a letter. A period or an apostrophe between them ends
it, so `st.-` finds what `st.` does, `o'-` finds O'Brien and not Oak, and `-'s` finds Wood's End and
not Ross. A space beside the first or last hyphen, as in `kil -`, is refused.

## How it decides
- **Size.** It takes the narrowest round width that leaves two thirds of the occupied hexagons with
  enough names, and puts no more than about 48 across the map.
- **Sparse hexagons.** One that's short of names borrows the rest at its six neighbors' combined
  share. If they have too few as well, the remainder comes at the whole survey's share.
- **Concentrations.** Touching hexagons form a group if each has at least 1.5 times the survey's
  share, or is halfway from it to 100%. A core is one of a group's hexagons, alone or with those in
  the group that touch it.
  - A whole group or a core passes if its own names reach that share too, at least three have the
    element, and it beats chance. For that, the element is dealt out at random among the names 199
    times. A whole group must be stronger than the best group of 191 deals, and a core stronger than
    any deal's core. So an element with no pattern is outlined on at most about one map in 20.
  - A group is outlined whole if it passes, and no core that passes is stronger. Otherwise its
    passing cores are, strongest first, skipping any that overlaps or touches one already outlined.
    A tie goes to the one with fewer hexagons, and then to the one whose hexagons come first, reading
    north to south and west to east. Each has its own number and caption.
  - An outline's edge is approximate. It can take in neighbors that are high by chance, and a core's
    can leave out part of the real concentration.

## The page
- **Numbers.** A short line joins each outline to its number. A number never covers an outlined
  hexagon, another number or any text, though it may cover hexagons that aren't outlined.
- **On a crowded map, a number that has no room is left off.** Its outline and its caption are still
  there. The strongest outlines choose first, and a number needs a clear spot within about 50 pixels,
  which its line can reach without touching another outline, number or line. So an outline that's
  hemmed in by others may have none. A larger `--width` makes more room.
- **Text** wraps at spaces to stay in its column. A word that's longer than a line is broken between
  its letters, with no hyphen.
- **Fonts.** The page asks for Georgia or DejaVu Serif, and the viewer picks. Lines are measured for
  DejaVu Serif, which is a wide font, and it's the only one that's tested. A wider font may run over.
  Most letters beyond Latin, Greek and Cyrillic are allowed 1.3 times the font's size, so they tend to
  wrap early, but a font that draws them wider than that may run over too.

## Comparing each kind of name with its own kind
If townlands were recorded everywhere and fields only here and there, a district can stand out just
for its mix of the two. `--kind` allows for that. In this invented county, 10% of townlands and 1% of
fields are churches, and fields were only recorded in the west:

    python3 examples/invent_county.py > tmp/county.csv
    echo 'church: kil-' > tmp/church.txt
    tmp/main tmp/county.csv tmp/church.txt --kind type --out tmp/county.svg

That outlines the one real spot, which is among the fields. Without `--kind`, the east is outlined
instead.

**A kind that's found in only one district can't show that the district is unusual,** since it's only
compared with itself. The same goes for a tiny kind, so there's a warning if over a third of the names
are in kinds with fewer names than `--evidence`.

- **The column's** heading may be in any case. It has to be there once, and can't be one for names or
  coordinates. Kinds are equal if they have the same words, as names are, and those with no words are
  one kind, "(blank)". A place that's listed with several kinds takes the first by its lower-case
  words, with (blank) last.
- **The expected share** of some names is the average of their kinds' shares over the whole survey. A
  sparse hexagon's is topped up as its shown share is: from its neighbors at their expected share,
  and then at the survey's share. It may be rounded down by up to a billionth.
- **Colors and outlines** use it in place of the survey's share, and a high share has to be greater
  than it. A group or a core is judged on its own names, so an outline's share may be below the
  survey's. Its strength adds up count × ln(count / expected count) for the matches and the other
  names, inside and outside.
- **A kind that always has the element** doesn't count toward an outline's three matches, on the map
  or in the deals. Its names still count in shares, strength and captions.
- **Each deal** shuffles the element only among names of the same kind. So an element with no pattern
  within any kind is outlined on at most about one map in 20, however unevenly they were collected.
- **The page** lists the five largest kinds under each element, and gives the expected share in each
  hexagon's tip and each caption.

## Searching a second form of each name
If the survey has each name in another language too, `--also` searches that column as well. Here it
finds Bridechurch, by Cill Bhríde, so 2 of the 3 names are churches:

    cat > tmp/both.csv <<END
    name,irish,easting,northing
    Kilmore,Cill Mhór,1000,500
    Bridechurch,Cill Bhríde,1200,500
    Newtown,,1400,500
    END
    tmp/main tmp/both.csv examples/elements.txt --also irish --width 1000 --evidence 3 --out tmp/both.svg

**If only one district has second forms, more is found there,** and it may be outlined just for that,
unless `--kind` tells those places apart.

- **The column's** heading may be in any case. It has to be there once, and can't be one for names or
  coordinates, or the one that's given to `--kind`. A cell with no words is no second form, and a
  place still needs a name.
- **A place has an element** if a spelling is found in its name or in its second form, and counts once
  if both match. Each form is searched by itself, so a spelling of several words can't run from one
  into the other.
- **Rows are one place** by their names and coordinates alone. If they give it different second
  forms, all of those are searched, so a place that's listed more often has more chances to match.
- **In a caption,** a place goes by its name if that has the element, and otherwise by its second
  form. The explanation at the foot says which column was searched too.

## What's proved
The proofs cover the step from places on a flat map to the numbers and outlines that are to be drawn
(`atlas.build`). Reading the files, finding spellings in names and drawing are only tested. So the
proofs take as given each place's position, kind and second forms, and which of its forms match.

- **Counts.** Every place lies in exactly one hexagon, even on a border, and is counted there. It
  counts once for an element if its name or any second form matches, so a second form never loses a
  match.
- **Size.** When the command chooses the width, at most a third of the hexagons that have names are
  sparse. At any width, if more than a third are, a warning is put on the list to be printed.
- **Shares.** A hexagon with enough names keeps its own share. A sparse one is topped up from the six
  hexagons that touch it, and then from the whole survey, exactly as "How it decides" says.
  - If its neighbors have enough names to top it up, it moves toward their share and never past it.
  - If they don't, its names and theirs are pooled, and that share moves toward the survey's and never
    past it. This can be away from the neighbors' own share.
  - Either way, if more of its neighbors' names match and nothing else changes, its share is greater.
  - If it and its neighbors have just one match between them, its share is at most one in 30 (or in
    `--evidence`) above the survey's.
- **Expected shares.** A hexagon's is the average of its places' kinds' shares, topped up in the same
  way if it's sparse, and rounded down by up to a billionth. With only one kind, as without `--kind`,
  it's exactly the survey's share.
- **Outlines.** Each is for connected hexagons that all show a high share for their kinds. It's either
  a core, or a whole group that leaves out no high hexagon that touches it. No two on a map overlap or
  touch.
  - Its caption's counts and expected share are of the places inside it, each once, and no others.
  - At least three of those places have the element, not counting any of a kind that always has it.
  - Their own share is high, without any borrowed names.
  - At least one kind has a greater share inside it than in the whole survey, so a mix of kinds can't
    be its only cause. That excess may be tiny, though. Where a kind nearly always has the element,
    one more match of another kind can tip a hexagon into an outline.
- **Deals.** Each random deal keeps every hexagon's number of names, and the survey's number of
  matches. That an outline has to beat the deals, and the one map in 20, are only tested.

The proofs are about runs that finish. They don't rule out running out of memory, or a stop at a
failed check. Arithmetic, positions in lists and the ranges of types, such as that a share is at
most 100%, are checked at run time wherever the compiler can't prove them.

## What's only tested
- Reading the files, counting repeated rows once, noticing places at 0, 0 and line breaks inside
  cells, flattening the globe and matching spellings.
- Telling kinds apart and ordering them, the list of the largest, and the warning of small ones.
- That a single kind gives the same colors and outlines as no `--kind`.
- Reading second forms, and that `--also` leaves the places and hexagons as they were. That with no
  second form filled in, the maps are the same as without it.
- That a width is found, and is the narrowest. That the command uses it, and prints its warnings.
- That real concentrations are found, and come strongest first, since finding none would keep every
  proof true. The tests plant spots that are far beyond chance, and a fainter one may be missed.
- Strength, the choice between a whole group and its cores, and among the cores.
- That the deals are fair and stay within each kind, that a group or its core has to beat them, and
  how often chance makes one. That a deal's groups need the same three matches.
- The names that a caption gives as examples.
- All of the drawing, including the tracing of outlines. Tests run the command on generated surveys,
  read the SVG back, and compare each hexagon's position, area and color, and each outline and
  caption, with a slow model (src/model.tests). The keys are tested on examples.
- That numbers cover nothing that they mustn't, and are joined to their outlines, on generated maps.
  That text stays in its column, on generated text and in Chromium (test/margins.py).
- That the order of the places makes no difference, that `--out` is replaced all at once, and that
  time grows in step with the survey.
