# Reviews

## 2027-01-09, at 7eec6f6
One bug was found, and there are six questions for the owner.

### Bug: a spelling with æ, œ or ð misses names that have accents
The survey:

    name,easting,northing
    Ísafjörður,1,1
    Sæból,2,2
    Strǣt,3,3
    Crèvecœur,4,4

The elements, run with `--evidence 2`:

    x: -fjorður, sæbol, stræt, crevecœur

- **The right answer** is "4 of 4 names". README.md says that accents are ignored unless the spelling
  has some, and these spellings have none, since æ, œ and ð are letters. Each differs from its name
  only by the name's accents, as `dun` does from Dún, and `þor-` does find Þórsmörk.
- **The program** says "0 of 4 names (0%)" and "No name has this element.", with no warning. Spelled
  `-fjordur, saebol, straet, crevecoeur`, all four are found.
- **It can make a false outline.** Take five hexagons in a row (`--width 1000`), each with 10 streets
  among 40 names. The third writes them Stræt, and the others Strǣt. `street: stræt` should give 50 of
  200 and no outline. It gives 10 of 200, and outlines the third as "5× the overall share".

### For the owner to decide
None of these is counted as a bug, since each follows a written rule, but each could mislead a user.
1. **Should a kind that always has the element be able to hide a plain spot?** Five hexagons have 100
   fields each. The third has 30 churches among them, and the others 1. With `--kind`, the third is
   outlined at 4.4×. Add 50 chapels to every hexagon, all of them churches, and the page says "No
   concentration stands out from chance." The chapels raise the expected share, so the spot is no
   longer high. README.md says that they count in shares, but not that they can do this.
2. **Should one name be able to tip an outline, with `--kind`?** A hexagon has 29 chapels, all
   churches, and one field. Four more have 120 fields each and no church, and one of those has a chapel
   that isn't a church. Nothing is outlined. Make the lone field a church, the only one of 481, and its
   hexagon is outlined as "30 of 30 names (100%), 1.1× the expected 93%". The ticket's rule allows
   it, and a test expects it, but SPEC.md says that one name alone can't make a concentration.
3. **Should uneven second forms get a warning?** With no real pattern, and second forms only in the
   western quarter, 58 of 100 maps were outlined. README.md gives that limit, but the command says
   nothing. It bears on the open question in NOTES.md too: where every place had a second form, and the
   western ones a repeated row with another, 58 of 100 were outlined as well.
4. **Should equal names that are very close get a warning?** With every place listed again a meter
   away, as in merged surveys, 72 of 100 maps with no pattern were outlined, without a word.
   README.md says only "more often".
5. **Should many stray places get a warning, as a few do?** With the minus sign lost from 100 of 4,500
   longitudes, there's a warning. With 500 there's none, and 104 hexagons of 4 km become 14 of 25 km.
   Nor is there one for 500 places at -9999, -9999.
6. **Should a line break inside a cell get a warning?** A lone `"`, used as a ditto mark, opens a
   quoted cell that runs to the next one. That's valid CSV, so the rows between vanish without a
   word, even if the column isn't used. This gives "1 of 3 names", where its writer meant 3 of 5:

       name,easting,northing,parish
       Kilmore,1,1,Cavan
       Gort,2,2,"
       Kilbeg,3,3,"
       Drum,4,4,"
       Kilroe,5,5,"

### What else was tried, and held
- **A separate model,** in exact fractions, on 600 drawn surveys with `--kind` and `--also`. Every
  count and color agreed, and all 775 outlines kept the rules and had the right counts and examples.
  It didn't model strength or the deals. Shuffling and repeating rows never changed a byte.
- **Chance.** Eight sorts of survey with no pattern, 500 of each, were outlined on 3.8% to 5.8% of
  maps. They had rare and common elements, a town, uneven and tiny kinds, and second forms told apart
  by kind. Without `--kind`, each of 160 maps with a planted spot or line got an outline.
- **Text.** About 100 pairs of a spelling and a name, in nine scripts. Byte-order marks, line endings,
  quotes, odd numbers, the poles, a file given twice over, and markup in labels and titles.
- **Files and options.** Pipes, links, an input as `--out`, a file cut short, a full disk, the
  picture as a survey, and odd or clashing headings for `--kind` and `--also`.
- **Size.** Two million names took 2.4 s, and 4.5 s with `--also` and a kind for each name. With 30
  elements of 16 spellings each, they took 31 s.
- **The pictures** of the island and the county, in a browser.
