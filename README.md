# hexnames

hexnames is a command that maps where a word is unusually common in place names. It allows for how
thickly each district was surveyed, so a district doesn't stand out just for having more names.

You give it two files. The **survey** lists place names and their coordinates. The other lists
**elements**, which are the words that you're looking for, such as "church", each with its spellings.
The command makes an SVG picture that has one map of hexagons for each element.

## Try it
Run these from the top of the project. They build the command, invent a survey of an island, and map
its churches, forts and woods:

    stet build
    python3 examples/invent_survey.py > tmp/survey.csv
    tmp/main tmp/survey.csv examples/elements.txt --out tmp/map.svg

Open tmp/map.svg in a browser. It has three maps, with two districts outlined for church, one for
fort and one for wood.

- A hexagon's **area** shows its number of names.
- Its **color** shows the element's **share**, which is the fraction of those names that have it. Blue
  is below the whole survey's share, and yellow to dark red are above it. Point at a hexagon to see
  its counts.
- An **outline** marks a concentration, where the share is higher than chance is likely to make it.
  Each has a number, and a caption with its commonest names, so you can see whether the spellings
  found what you meant.

Only an outline is evidence. Read [the limits](#limits) before you rely on a map.

## Map your own survey
The survey is a UTF-8 CSV file, separated by commas, semicolons, tabs or bars. It needs a `name`
column, and either `latitude` and `longitude` in degrees, or `easting` and `northing` in meters.

    name,latitude,longitude
    Kilmore,53.99,-7.41

The list of elements has a line for each, and `#` starts a comment. A hyphen shows where a word may go
on, so `kil-` finds Kilmore.

    church: kil-, cill, temple-, -kirk

Give the command the survey, then the elements, and then any of these options.

| Option | What it does |
|-|-|
| `-o`, `--out FILE` | It saves the picture. Without it, the picture is printed. |
| `--title TEXT` | It sets the page's heading. |
| `--evidence NAMES` | It sets how many names a hexagon needs, which is 30 by default. Fewer give a finer but noisier map. |
| `--width METERS` | It sets the distance between a hexagon's flat sides, in place of having it chosen. |
| `--kind COLUMN` | It compares each name with others of its **kind**, such as townland or field, which this column of the survey gives. |
| `--also COLUMN` | It searches a **second form** of each name too, such as its Irish one, which this column of the survey gives. |

The command exits with 1 for a mistake in the input, 2 for a wrong option or a file that can't be
read, and 3 if the picture can't be written.

## How it works
1. It gathers the places into hexagons, and counts the **matches**, which are the places that have the
   element.
2. A hexagon with fewer names than `--evidence` is **sparse**. It's topped up to that many with names
   that it borrows at its neighbors' share, so that one name alone can't make a concentration.
3. Each share is compared with an **expected share**. That's the whole survey's share, or with `--kind`
   the average of the shares of those names' kinds. A share is **high** if it's above the expected
   one, and is at least 1.5 times that or halfway from it to 100%.
4. High hexagons that touch form a **group**. A **core** is one of a group's hexagons, alone or with
   those in the group that touch it.
5. To see what chance can do, the matches are shuffled among the names 199 times. Each shuffle is
   called a **deal**. A group or a core is only outlined if it stands out more than nearly all that the
   deals produce.

## What's proved
Stet's prover has checked the statements below for every input. They cover the step from places on a
flat map to the numbers and outlines that are to be drawn (`atlas.build`). Reading the files, finding
spellings in names and drawing are only tested. So the proofs take as given each place's position, kind
and second forms, and which of its forms match.

- Every place lies in exactly one hexagon, even on a border, and is counted there. It counts once for
  an element if its name or any second form matches, so a second form never loses a match.
- When the command chooses the width, at most a third of the hexagons that have names are sparse. At
  any width, if more than a third are, a warning is put on the list to be printed.
- A hexagon with enough names keeps its own share. A sparse one is topped up from the six hexagons that
  touch it, and then from the whole survey, exactly as [the rule](#hexagons-and-outlines) says.
  - If its neighbors have enough names to top it up, it moves toward their share and never past it.
  - If they don't, its names and theirs are pooled, and that share moves toward the survey's and never
    past it. This can be away from the neighbors' own share.
  - Either way, if more of its neighbors' names match and nothing else changes, its share is greater.
  - If it and its neighbors have just one match between them, its share is at most one in 30 (or in
    `--evidence`) above the survey's.
- A hexagon's expected share is the average of its places' kinds' shares, topped up in the same way if
  it's sparse, and rounded down by up to a billionth. With only one kind, as without `--kind`, it's
  exactly the survey's share.
- Each outline is for connected hexagons that all show a high share. It's either a core, or a whole
  group that leaves out no high hexagon that touches it. No two on a map overlap or touch.
  - Its caption's counts and expected share are of the places inside it, each once, and no others.
  - At least three of those places have the element, not counting any of a kind that always has it.
  - Their own share is high, without any borrowed names.
  - At least one kind has a greater share inside it than in the whole survey, so a mix of kinds can't
    be its only cause. That excess may be tiny, though.
- Each deal keeps every hexagon's number of names, and the survey's number of matches.

The proofs are about runs that finish. They don't rule out running out of memory, or a stop at a
failed check. Arithmetic, positions in lists and the ranges of types, such as that a share is at
most 100%, are checked at run time wherever the compiler can't prove them.

## What's only tested
- Tests cover reading the files, counting repeated rows once, noticing places at 0, 0 and line breaks
  inside cells, flattening the globe and matching spellings.
- They cover telling kinds apart and ordering them, the list of the largest, and the warning of small
  ones. They check that a single kind gives the same colors and outlines as no `--kind`.
- They cover reading second forms. They check that `--also` leaves the places and hexagons as they
  were, and that with no second form filled in, the maps are the same as without it.
- They check that a width is found, that it's the narrowest, and that the command uses it and prints
  its warnings.
- They check that real concentrations are found, since finding none would keep every proof true. The
  spots that they plant are far beyond chance.
- They cover how strongly an area stands out, the choice between a whole group and its cores, the
  choice among the cores, and the order of the outlines.
- They check that the deals are fair and stay within each kind, that a deal's groups need the same
  three matches, and that an outline has to beat the deals. They check that an element with no pattern
  is outlined on at most about one map in 20.
- They cover the names that a caption gives as examples.
- They cover all of the drawing, including the tracing of outlines. They run the command on generated
  surveys, read the SVG back, and compare each hexagon's position, area and color, and each outline and
  caption, with a slow model (src/model.tests). The keys below the maps are tested on examples.
- They check on generated maps that the outlines' numbers cover nothing that they mustn't, and are
  joined to their outlines. They check that text stays in its column, on generated text and in Chromium
  (test/margins.py).
- They check that the order of the places makes no difference, that `--out` is replaced all at once,
  and that time grows in step with the survey.

`stet prove` runs the proofs, and `stet test --scripts` runs the tests.

## Limits
### A real concentration can be missed
- A faint one may be missed. A long chain of hexagons that are high by chance can also bury it, if the
  chain is outlined whole.
- A district with over two thirds of the names may not be outlined, since it can't reach 1.5 times the
  survey's share.
- Where fields share their townland's point, the chosen width can be too narrow, so that few hexagons
  touch. A larger `--width` helps.
- With `--kind`, a kind that always has the element can hide a spot, since it raises the expected share.
- With `--kind`, a kind that's found in only one district can't show that the district is unusual,
  since it's only compared with itself. The same goes for a tiny kind, so there's a warning if over a
  third of the names are in kinds with fewer names than `--evidence`.

### A color or an outline can mislead
- An element with no pattern is still outlined on up to about one map in 20.
- One name of a rare element can color hexagons dark red. A higher `--evidence` calms such a map.
- An outline's edge is approximate. Neighbors that are high by chance can swell even a strong spot's
  outline to several times its size, and a core's can leave out part of the real concentration.
- If a group and a core, or two cores, stand out exactly equally with different counts, rounding may
  decide which is outlined.
- With `--kind`, where a kind nearly always has the element, one more match of another kind can tip a
  hexagon into an outline.
- With `--also`, if only some districts have second forms, more is found there, and they may be
  outlined just for that, unless `--kind` tells those places apart. A place that's listed with several
  second forms has more chances to match too. Nothing warns of uneven second forms.
- If merged surveys spell a place differently, or list it again even a meter away, it counts twice, and
  chance is outlined far more often. Nothing warns of that.
- A stray place, such as one with a mistyped coordinate, stretches the map and widens the hexagons. A
  few get a warning, but nothing warns of strays that are over a tenth of the survey.

### The input can be read otherwise than you meant
- A lone `"` isn't read as a ditto mark. In CSV it opens a quoted cell, which runs to the next `"`, so
  the rows between are lost. If any cell has a line break inside it, in any column, a warning says how
  many do and where the first starts. The picture is still drawn, without those rows.
- A list of elements whose lines end in CR alone loses whatever follows a comment, with no warning.
- Kinds that differ only by a sign, such as `<1800` and `>1800`, are one kind. Write them in words, as
  in "before 1800".
- The marks ʼ, ʻ and ʿ count as letters, though they look like apostrophes. So `wood` misses Woodʼs End,
  and `ain` misses ʿAin Sefra.
- A spelling has to keep all of a name's letters such as æ and ð, or none. So `sæfjorður` and
  `saefjordur` find Sæfjörður, and `sæfjordur` doesn't.

### The page has flaws
- A caption counts names apart if they differ in case or invisibly, so it can read "Dún, Dún, Dún", or
  leave out the commonest name.
- A kind in Hebrew or Arabic can scramble the order of its line.
- On a crowded map, an outline that's hemmed in by others may have no room for its number, which is left
  off with no warning. The outline and its caption are still there. A larger `--width` makes more room.
- The page asks for Georgia or DejaVu Serif, and the viewer picks. Lines are measured for DejaVu Serif,
  which is a wide font, and it's the only one that's tested. A wider font may run over. Most letters
  beyond Latin, Greek and Cyrillic are allowed 1.3 times the font's size, so they tend to wrap early,
  but a font that draws them wider than that may run over too.

### A large survey takes time and memory
Two million names take about 6 seconds and 600 MB, or 1 GB if each has a second form.

## The rules in detail
### Rows
In degrees, a row at 0, 0 is refused, since that usually means unknown. In meters it may be a real
origin, so it's mapped, with a warning if two or more places are exactly there.

Rows are one place if their coordinates are equal as numbers and their names have the same words,
ignoring case and punctuation but not accents. It counts once, under the form of its name that's
first by Unicode code point, and a warning says how many rows were left out. Different names at one
position still count separately, and so do equal names at different positions, however close.

### Spellings
| Spelling | Finds | As in |
|-|-|-|
| `cill` | a whole word | Cill Dara |
| `kil-` | the start of a word | Upper Kilmore |
| `-kirk` | the end of a word | Falkirk |
| `-kil-` | any part of a word | Ballykilmore |

Case is ignored. So are accents, unless the spelling has some: `dun` finds Dún, but `-ö` doesn't find
Örebro. The likes of æ, œ, ð, ə, ø and ł are letters, so `sæbol` finds Sæból, and `-ø` doesn't find
Samso. Plain letters find them too: `straet` finds Stræt, though `stræt` doesn't find Straet.

Punctuation separates words as a space does, so `wood` finds Wood's End, and `woods` doesn't. A word
only goes on where the hyphen is right beside a letter. A period or an apostrophe between them ends
it, so `st.-` finds what `st.` does, `o'-` finds O'Brien and not Oak, and `-'s` finds Wood's End and
not Ross. A space beside the first or last hyphen, as in `kil -`, is refused.

### Hexagons and outlines
- The command takes the narrowest round width that leaves two thirds of the occupied hexagons with
  enough names, and puts no more than about 48 across the map.
- A sparse hexagon borrows the names that it's short of at its six neighbors' combined share. If they
  have too few as well, the remainder comes at the whole survey's share.
- An area's **strength** measures how much it stands out. It adds up count × ln(count / expected count)
  for the matches and the other names, inside the area and outside.
- A whole group or a core passes if its own names have a high share, at least three have the element,
  and it beats chance. For that, a whole group must be stronger than the best group of 191 of the 199
  deals, and a core stronger than any deal's core.
- A group is outlined whole if it passes, and no core that passes is stronger. Otherwise its passing
  cores are, strongest first, skipping any that overlaps or touches one already outlined. A tie goes to
  the one with fewer hexagons, and then to the one whose hexagons come first, reading north to south
  and west to east. Each has its own number and caption.

### Numbers and text on the page
- A short line joins each outline to its number. A number never covers an outlined hexagon, another
  number or any text, though it may cover hexagons that aren't outlined.
- The strongest outlines choose first. A number needs a clear spot within about 50 pixels, which its
  line can reach without touching another outline, number or line.
- Text wraps at spaces to stay in its column. A word that's longer than a line is broken between its
  letters, with no hyphen.

### Comparing each kind of name with its own kind
If townlands were recorded everywhere and fields only here and there, a district can stand out just
for its mix of the two. `--kind` allows for that. In this invented county, 10% of townlands and 1% of
fields are churches, and fields were only recorded in the west:

    python3 examples/invent_county.py > tmp/county.csv
    echo 'church: kil-' > tmp/church.txt
    tmp/main tmp/county.csv tmp/church.txt --kind type --out tmp/county.svg

That outlines the one real spot, which is among the fields. Without `--kind`, the east is outlined
instead.

- The column's heading may be in any case. It has to be there once, and can't be one for names or
  coordinates. Kinds are equal if they have the same words, as names are, and those with no words are
  one kind, "(blank)". A place that's listed with several kinds takes the first by its lower-case
  words, with (blank) last.
- The expected share of some names is the average of their kinds' shares over the whole survey. A
  sparse hexagon's is topped up as its shown share is: from its neighbors at their expected share,
  and then at the survey's share. It may be rounded down by up to a billionth.
- Colors and outlines use it in place of the survey's share. A group or a core is judged on its own
  names, so an outline's share may be below the survey's.
- A kind that always has the element doesn't count toward an outline's three matches, on the map or in
  the deals. Its names still count in shares, strength and captions.
- Each deal shuffles the element only among names of the same kind. So an element with no pattern
  within any kind is outlined on at most about one map in 20, however unevenly they were collected.
- The page lists the five largest kinds under each element. It gives the expected share in each
  caption, and when you point at a hexagon.

### Searching a second form of each name
If the survey has each name in another language too, `--also` searches that column as well. Here it
finds Bridechurch, by Cill Bhríde, so 2 of the 3 names are churches:

    cat > tmp/both.csv <<END
    name,irish,easting,northing
    Kilmore,Cill Mhór,1000,500
    Bridechurch,Cill Bhríde,1200,500
    Newtown,,1400,500
    END
    tmp/main tmp/both.csv examples/elements.txt --also irish --width 1000 --evidence 3 --out tmp/both.svg

- The column's heading may be in any case. It has to be there once, and can't be one for names or
  coordinates, or the one that's given to `--kind`. A cell with no words is no second form, and a
  place still needs a name.
- A place has an element if a spelling is found in its name or in its second form, and counts once
  if both match. Each form is searched by itself, so a spelling of several words can't run from one
  into the other.
- Rows are one place by their names and coordinates alone. If they give it different second forms,
  all of those are searched.
- In a caption, a place goes by its name if that has the element, and otherwise by its second form.
  The explanation at the foot of the page says which column was searched too.
