# Reviews

## 2027-01-09, at 7eec6f6
One bug was found, and there are six questions for the owner.

### Bug: a spelling with æ, œ or ð misses names that have accents
The survey:

    name,easting,northing
    Ísafjörður,1,1
    Sæból,2,2
    Strǣt,3,3
    Crèvecœur,4,4

The elements, run with `--evidence 2`:

    x: -fjorður, sæbol, stræt, crevecœur

- **The right answer** is "4 of 4 names". README.md says that accents are ignored unless the spelling
  has some, and these spellings have none, since æ, œ and ð are letters. Each differs from its name
  only by the name's accents, as `dun` does from Dún, and `þor-` does find Þórsmörk.
- **The program** says "0 of 4 names (0%)" and "No name has this element.", with no warning. Spelled
  `-fjordur, saebol, straet, crevecoeur`, all four are found.
- **It can make a false outline.** Take five hexagons in a row (`--width 1000`), each with 10 streets
  among 40 names. The third writes them Stræt, and the others Strǣt. `street: stræt` should give 50 of
  200 and no outline. It gives 10 of 200, and outlines the third as "5× the overall share".

### For the owner to decide
None of these is counted as a bug, since each follows a written rule, but each could mislead a user.
1. **Should a kind that always has the element be able to hide a plain spot?** Five hexagons have 100
   fields each. The third has 30 churches among them, and the others 1. With `--kind`, the third is
   outlined at 4.4×. Add 50 chapels to every hexagon, all of them churches, and the page says "No
   concentration stands out from chance." The chapels raise the expected share, so the spot is no
   longer high. README.md says that they count in shares, but not that they can do this.
2. **Should one name be able to tip an outline, with `--kind`?** A hexagon has 29 chapels, all
   churches, and one field. Four more have 120 fields each and no church, and one of those has a chapel
   that isn't a church. Nothing is outlined. Make the lone field a church, the only one of 481, and its
   hexagon is outlined as "30 of 30 names (100%), 1.1× the expected 93%". The ticket's rule allows
   it, and a test expects it, but SPEC.md says that one name alone can't make a concentration.
3. **Should uneven second forms get a warning?** With no real pattern, and second forms only in the
   western quarter, 58 of 100 maps were outlined. README.md gives that limit, but the command says
   nothing. It bears on the open question in NOTES.md too: where every place had a second form, and the
   western ones a repeated row with another, 58 of 100 were outlined as well.
4. **Should equal names that are very close get a warning?** With every place listed again a meter
   away, as in merged surveys, 72 of 100 maps with no pattern were outlined, without a word.
   README.md says only "more often".
5. **Should many stray places get a warning, as a few do?** With the minus sign lost from 100 of 4,500
   longitudes, there's a warning. With 500 there's none, and 104 hexagons of 4 km become 14 of 25 km.
   Nor is there one for 500 places at -9999, -9999.
6. **Should a line break inside a cell get a warning?** A lone `"`, used as a ditto mark, opens a
   quoted cell that runs to the next one. That's valid CSV, so the rows between vanish without a
   word, even if the column isn't used. This gives "1 of 3 names", where its writer meant 3 of 5:

       name,easting,northing,parish
       Kilmore,1,1,Cavan
       Gort,2,2,"
       Kilbeg,3,3,"
       Drum,4,4,"
       Kilroe,5,5,"

### What else was tried, and held
- **A separate model,** in exact fractions, on 600 drawn surveys with `--kind` and `--also`. Every
  count and color agreed, and all 775 outlines kept the rules and had the right counts and examples.
  It didn't model strength or the deals. Shuffling and repeating rows never changed a byte.
- **Chance.** Eight sorts of survey with no pattern, 500 of each, were outlined on 3.8% to 5.8% of
  maps. They had rare and common elements, a town, uneven and tiny kinds, and second forms told apart
  by kind. Without `--kind`, each of 160 maps with a planted spot or line got an outline.
- **Text.** About 100 pairs of a spelling and a name, in nine scripts. Byte-order marks, line endings,
  quotes, odd numbers, the poles, a file given twice over, and markup in labels and titles.
- **Files and options.** Pipes, links, an input as `--out`, a file cut short, a full disk, the
  picture as a survey, and odd or clashing headings for `--kind` and `--also`.
- **Size.** Two million names took 2.4 s, and 4.5 s with `--also` and a kind for each name. With 30
  elements of 16 spellings each, they took 31 s.
- **The pictures** of the island and the county, in a browser.

## 2027-01-09, at d42d219
This looked where the review above didn't. Six more bugs were found, of which only the first is likely
to give a wrong count, and there are five more questions. The bug above is still there, and ə has it
too: `kəla` misses Kəlá.

### Bugs, worst first
1. **A period or an apostrophe beside a spelling's end hyphen is dropped, so unrelated names match.**
   With `--evidence 2`, and the element `x: st.-, o'-, -'s`:

       name,easting,northing
       Stoke,1,1
       Oak,2,2
       Ross,3,3

   - **The right answer** is "0 of 3 names", or to refuse the spellings, as `kil-.` is refused.
     README.md says that punctuation separates words, so these ask for the words St, O and s, as in
     St. Mary's, O'Brien and Wood's End. None of the names has such a word.
   - **The program** says "3 of 3 names (100%)", with no warning. Likewise `'s-`, as in
     's-Hertogenbosch, finds Sneek, and `l'-` finds Lyon.
   - **It can make a false outline.** Take five hexagons in a row (`--width 1000`), each with 4
     St. Mary's among 40 names, and 26 Stokes in the third. `saint: st.-` should give 20 of 200 and no
     outline, as `st.` does. It gives 46 of 200, and outlines the third as "3.3× the overall share".
2. **The outlines' numbers can hide a concentration.** Run this survey with `church: kil-` and no options:

       print("name,easting,northing")
       for y in range(-4, 5):
           for x in range(-46 + y % 2, 47, 2):
               for i in range(30):
                   name = "Kil" if x == 0 and y in (0, 2) and i < 20 else "Gort"
                   print(f"{name}{i},{50000 + 500 * x},{50000 + round(866.03 * y)}")

   - **The right answer** shows two dark red hexagons, each outlined, as SPEC.md asks.
   - **The program** captions both, but in Chromium the first one's color can't be seen at all, and
     only slivers of its outline can. The two numbers cover it, and half of the second. The command
     chose the width. On an even survey of 120,000 names, too, the numbers hid about half of each spot.
3. **A title in capitals is cut off.** With one element and `--title "CHURCH NAMES OF MONAGHAN"`, the
   title should wrap, as longer ones do. In Chromium with DejaVu Serif, a font that the page asks for,
   it runs off the page, and reads "CHURCH NAMES OF MONAGHA".
4. **A caption can give one name three times.** Let an outline's matches for `dun` be 8 of Dún, 8 of
   Dún with u and U+0301, 8 of Dún with a no-break space after it, and 7 of Dún Mór. NOTES.md says
   that examples that are written alike are counted together, so the right caption is "such as Dún,
   Dún Mór". The program's is "such as Dún, Dún, Dún".
5. **A kind in Hebrew or Arabic scrambles its line.** With `--kind`, and a kind `שדה` that has 15
   matches in 100 names, the line should read "KIND: 15 of 100 names (15%)". From left to right,
   Chromium shows "15 :KIND of 100 names (15%)".
6. **An element can vanish from a list whose lines end in CR alone.** The list
   `church: kil- # Irish\rfort: rath-\r` should give two maps, or be refused, as a survey with such
   lines is. The program draws only church, with no warning. Without the comment, it's refused.

### For the owner to decide
Each of these follows a written rule, but could mislead a user.
1. **Should surveying a district more thickly be able to remove its outline?** Four hexagons have 50
   names each and no church, and in a fifth, one name in five is a church. With 100 or 400 names there,
   it's outlined. With 500, the page says "No concentration stands out from chance.", of 100 in 500
   against 0 in 200. A district with over two thirds of the names can't reach 1.5 times the survey's
   share. SPEC.md asks to allow for thickness, and README.md doesn't give this limit.
2. **Should the width allow for fields that share their townland's coordinates?** Take 200 townlands
   of 40 fields in a 40 km square, with 12% churches in one district and 5% elsewhere. With the fields
   scattered, 100 of 100 maps had an outline. With each at its townland's point, 60 did, with no
   warning. The chosen width falls from 4 km to 1 km, so few hexagons touch. `--width 3000` gives 99.
3. **Should kinds that differ only by a sign be one kind?** `<1800` and `>1800` are, and so are `1` and
   `-1`, and `+` and `-` are both "(blank)". Take five hexagons of 40 names, with 20 churches in the
   third, all of whose names are `<1800`, and 2 in each of the others, which are `>1800`. The third is
   outlined at 3.6×, and the page lists all 200 names as "<1800". With "before 1800" and "after 1800",
   nothing is outlined.
4. **Should a caption count a name's cases together?** Five each of Kilmore, KILMORE and kilmore lose to
   three other names with six each, so the commonest name isn't given. Repeated rows do ignore case.
5. **Should ʼ, ʻ and ʿ separate words, as ’ and ‘ do?** They look alike, but count as letters. `wood`
   misses Woodʼs End, and `ain` misses ʿAin Sefra, though it finds ‘Ain.

The question about chains of chance neighbors is settled, but NOTES.md speaks only of a faint spot.
Among 100,000 names at 1.4%, a tenfold spot of about 330 names came out as over 2,400 on 7 of 24 maps.

### What else was tried, and held
- **Strength and the deals,** by a separate model with 600 deals of its own, on 500 drawn surveys with
  one to four kinds, sparse hexagons and gaps. The counts and order of all 541 outlines agreed, allowing
  for the luck of the deals. With the model's bars fixed, 488 of the maps agreed.
- **Broad, faint districts,** at 1.7 to 3 times the share, were outlined on 176 of 192 maps.
- **Control characters** in names, kinds, labels and titles always left well-formed XML.
- **`--out`** kept its permissions, and was whole after four runs at once. Runs that were killed left
  the old file, and nothing beside it.
- **Size.** On 200,000 names, 500 elements took 26 s, and 5,000 spellings 24 s. Two million names at
  `--width 100` took 51 s and 1.9 GB. The limits of `--width`, `--evidence` and the coordinates, and
  names of megabytes, gave no trouble.
