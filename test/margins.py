#!/usr/bin/env python3
"""Has Chromium measure a run of each character of many scripts, as $PROGRAM wraps it in a label."""
import html
import json
import os
import re
import shutil
import subprocess
import sys
import unicodedata

has_font = shutil.which("fc-list") and subprocess.check_output(["fc-list", "DejaVu Serif"])
if not (has_font and shutil.which("chromium")):
    with open(os.environ["SKIP_FILE"], "w") as reason:
        reason.write("it needs Chromium and DejaVu Serif")
    sys.exit()

# From Latin to Arabic, Georgian, more Latin and Greek, punctuation, symbols, kana and some emoji.
RANGES = [(0x21, 0x6FF), (0x10A0, 0x10FF), (0x1E00, 0x21FF), (0x3041, 0x30FF), (0x1F600, 0x1F64F)]
chars = [chr(code) for first, last in RANGES for code in range(first, last + 1)]
chars = [char for char in chars if unicodedata.category(char)[0] in "LNPS" and char not in ":#"]
label = " ".join(char * 60 for char in chars)

with open("survey.csv", "w") as survey:
    survey.write("name,easting,northing\nKilmore,1,1\nGort,2,2\n")
with open("elements.txt", "w", encoding="utf-8") as elements:
    elements.write(f"{label}: kil-\n")
picture = subprocess.check_output([os.environ["PROGRAM"], "survey.csv", "elements.txt", "--evidence", "2"])

with open("page.html", "wb") as page:
    page.write(b"<meta charset='utf-8'>" + picture + b"""<script>
        const lines = [...document.querySelectorAll("text.heading")];
        const measured = lines.map(line => [line.textContent, line.getComputedTextLength()]);
        document.body.textContent = JSON.stringify(measured);
        </script>""")

# Chromium's own sandbox doesn't start for root, and the page is ours.
command = ["chromium", "--headless", "--no-sandbox", "--user-data-dir=profile", "--dump-dom", "page.html"]
shown = subprocess.run(command, capture_output=True, check=True, timeout=300).stdout.decode()
lines = json.loads(html.unescape(re.search(r"<body>(.*\])\s*</body>", shown, re.S)[1]))

too_wide = {text[0] for text, width in lines if width > 440}
assert not too_wide, f"{len(too_wide)} characters run over, such as {' '.join(sorted(too_wide)[:20])}"
assert "".join(text for text, _ in lines).replace(" ", "") == label.replace(" ", "")
