#!/usr/bin/env python3
# Holds the built command against the demo's registers, in every alphabet and style: a name that's
# spelled just like a live mark must never come out clear, and a styled letter counts as what it shows.
import collections
import contextlib
import os
import pathlib
import random
import re
import subprocess
import sys
import unicodedata

sys.dont_write_bytecode = True
sys.path.insert(0, str(pathlib.Path(__file__).resolve().parent.parent / "demo"))
from registers import key_of, mark, serve

# A command line can't carry a NUL or a surrogate, and a name with U+FFFD is refused.
CHARACTERS = [c for c in map(chr, range(1, 0x110000))
              if unicodedata.category(c) not in ("Cn", "Co", "Cs") and c != "\ufffd"] + ["\ue000"]

port = int(os.environ["PORT"])
pathlib.Path("rules.json").write_text("{}")


def screen(names, *options):
    return subprocess.run(
        [os.environ["PROGRAM"], "--rules", "rules.json", "--class", "11", *options, "--", *names],
        env={**os.environ,
             "NATIONAL_REGISTER_URL": f"http://127.0.0.1:{port}/national",
             "INTERNATIONAL_REGISTER_URL": f"http://127.0.0.1:{port}/international"},
        capture_output=True, encoding="utf-8", timeout=120)


def spellings_of(names):
    """With no requests, the report lists each name's spellings, beginning with its key."""
    found = []
    for start in range(0, len(names), 2000):
        run = screen(names[start:start + 2000], "--national-requests=0", "--international-requests=0")
        assert run.returncode == 1, run.stderr
        found += [section.split("not searched):\n")[1].split() for section in run.stdout.split("\n\n== ")[:-2]]
    return found


# Whichever searches would check a name's spellings have to find the identical mark, so one of those
# must begin the key that the register files it under.
names = [name for c in CHARACTERS for name in (f"x{c}y", f"e{c}")]
missed = [name for name, spellings in zip(names, spellings_of(names), strict=True)
          if not any(map(key_of(name).startswith, spellings))]
assert not missed, f"{len(missed)} names would miss their marks, such as {missed[::len(missed) // 9 + 1]}"


def shown_by(c):
    """Returns what a character in one of README.md's styles shows, going by Unicode's name for it."""
    name = unicodedata.name(c, "")
    if match := re.fullmatch(r".*(?:CIRCLED|SQUARED).* LATIN \w+ LETTER (\w)", name):
        return match[1]
    if match := re.fullmatch(r"LATIN (?:LETTER SMALL CAPITAL|SMALL CAPITAL LETTER) (.*)", name):
        with contextlib.suppress(KeyError):
            return unicodedata.lookup(f"LATIN SMALL {'LIGATURE' if match[1] == 'OE' else 'LETTER'} {match[1]}")
    if re.search("CIRCLED.* (DIGIT|NUMBER) ", name):
        return str(int(unicodedata.numeric(c)))
    if "\U0001f100" <= c and (match := re.fullmatch(r"(?:NEGATIVE )?SQUARED ([A-Z]{2,4})", name)):
        return match[1]
    if name.startswith(("ARABIC", "HEBREW", "KANGXI")) and unicodedata.decomposition(c):
        return unicodedata.normalize("NFKC", c)
    if name.startswith("COMBINING ENCLOSING") or c in "™®©":
        return ""
    return None


styled = [(c, shown) for c in CHARACTERS if (shown := shown_by(c)) is not None]
keys = [[spellings[0] for spellings in spellings_of([f"x{each}y" for each in side])] for side in zip(*styled)]
lost = [c for (c, _), key, expected in zip(styled, *keys, strict=True) if key != expected]
assert len(styled) > 1400 and not lost, f"{len(lost)} of {len(styled)} styled characters are misread: {''.join(lost)}"

# Real searches, for names that mix kinds of character, however rare, or that have just one kind.
rng = random.Random(1)
kinds = collections.defaultdict(list)
for c in CHARACTERS:
    kinds[unicodedata.category(c), unicodedata.decomposition(c).startswith("<")].append(c)
names = ["".join(rng.choice(kind) for kind in rng.sample(list(kinds.values()), 4)) for _ in range(200)]
names += ["".join(rng.choices(kind, k=2)) for kind in kinds.values() for _ in range(3)]
names += ["🅼🅴🆃🆁🅾", "🅼etro", "Lumo™ Pro", "🅼™"]
serve(port, cap=len(names), registers={
    "national": [mark(f"N{n}", name, "Rival", [11]) for n, name in enumerate(names)], "international": []})

for n, name in enumerate(names):
    run = screen([name])
    is_listed = any("CONFLICT" in row and f" N{n} " in row for row in run.stdout.split("\n"))
    is_warned = run.returncode == 1 and "WARNING" in run.stdout
    is_refused = run.returncode == 2 and "no letter or digit" in run.stderr
    assert is_listed or is_warned or is_refused, run
    if any(unicodedata.category(c) in ("Lu", "Ll", "Nd") for c in name):
        assert is_listed and run.returncode == 0, run
