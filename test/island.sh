#!/bin/sh
# Maps the invented island, at its usual size and at a far larger one. Each picture has to be valid
# XML, count every name once on each map, and outline the four concentrations that were planted.
set -eu
examples=$(dirname "$0")/../examples

for names in 9000 200000; do
  python3 "$examples/invent_survey.py" $names > survey.csv
  "$PROGRAM" survey.csv "$examples/elements.txt" --out map.svg
  python3 - <<'PYTHON'
import csv
import re
from xml.etree import ElementTree

SVG = "{http://www.w3.org/2000/svg}"
PATTERNS = [r"\b(kil|cill\b|temple)|kirk\b", r"\b(rath|lis|dún|caher)", r"\b(derry|doire\b)|wood\b"]

names = [row["name"].lower() for row in csv.DictReader(open("survey.csv", encoding="utf-8"))]
groups = ElementTree.parse("map.svg").iter(SVG + "g")
maps = [group for group in groups if group.find(f"{SVG}g/{SVG}title") is not None]
assert [len(each.findall(SVG + "path[@class='outline']")) for each in maps] == [2, 1, 1]
for each, pattern in zip(maps, PATTERNS):
    tips = [tip.text.replace(",", "").split() for tip in each.iter(SVG + "title")]
    assert sum(int(tip[2]) for tip in tips) == len(names)
    assert sum(int(tip[0]) for tip in tips) == sum(1 for name in names if re.search(pattern, name))
    assert 3 * sum(1 for tip in tips if int(tip[2]) >= 30) >= 2 * len(tips)
PYTHON
done

# The order of the rows makes no difference.
(head -n 1 survey.csv; tail -n +2 survey.csv | sort) > sorted.csv
"$PROGRAM" sorted.csv "$examples/elements.txt" | cmp - map.svg

# Nor does listing them all again.
(cat sorted.csv; tail -n +2 survey.csv) > doubled.csv
"$PROGRAM" doubled.csv "$examples/elements.txt" 2> warnings | cmp - map.svg
grep -qx 'hexnames: warning: 200,000 repeated rows were left out' warnings

# Nor does moving every other name to a second form, apart from the explanation at the foot, which
# is the page's last paragraph and may make it longer.
awk -F, -v OFS=, 'NR == 1 { print $0, "irish"; next }
  NR % 2 { print $0, ""; next }
  { print "Plot " NR, $2, $3, $1 }' survey.csv > bilingual.csv
"$PROGRAM" bilingual.csv "$examples/elements.txt" --also irish --out both.svg
above_foot() { sed -e '/^<svg /d' -e "/class='paper'/d" -e '/area shows its number/,$d' "$1"; }
above_foot map.svg > expected
grep -q 'such as' expected
above_foot both.svg | cmp - expected
