#!/bin/sh
# Maps the invented county, at its usual size and at a far larger one. By kind, the only outline is
# in the west, around the spot among the fields. Pooled, it's in the east, where there are no fields.
set -eu
examples=$(dirname "$0")/../examples
echo 'church: kil-' > church.txt

for names in 30000 1000000; do
  python3 "$examples/invent_county.py" $names > county.csv
  "$PROGRAM" county.csv church.txt --kind type --out by_kind.svg
  "$PROGRAM" county.csv church.txt --out pooled.svg
  python3 - <<'PYTHON'
import re
from xml.etree import ElementTree


def outline_middles(file):
    """How far east each outline is, as a fraction of the map's width."""
    outlines = ElementTree.parse(file).iterfind(".//{*}path[@class='outline']")
    easts = [[float(x) for x in re.findall(r"[ML](\S+) ", each.get("d"))] for each in outlines]
    return [(min(each) + max(each)) / 2 / 440 for each in easts]


[spot] = outline_middles("by_kind.svg")
assert 0.1 < spot < 0.25, spot
assert outline_middles("pooled.svg")[0] > 0.5
PYTHON
done
