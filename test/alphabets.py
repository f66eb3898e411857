#!/usr/bin/env python3
# Holds the built command against the demo's registers, in every alphabet and style: a name that's
# spelled just like a live mark must never come out clear.
import collections
import os
import pathlib
import random
import subprocess
import sys
import unicodedata

sys.dont_write_bytecode = True
sys.path.insert(0, str(pathlib.Path(__file__).resolve().parent.parent / "demo"))
from registers import key_of, mark, serve

# A command line can't carry a NUL or a surrogate, and a name with U+FFFD is refused.
CHARACTERS = [c for c in map(chr, range(1, 0x110000))
              if unicodedata.category(c) not in ("Cn", "Co", "Cs") and c != "\ufffd"] + ["\ue000"]

port = int(os.environ["PORT"])
pathlib.Path("rules.json").write_text("{}")


def screen(names, *options):
    return subprocess.run(
        [os.environ["PROGRAM"], "--rules", "rules.json", "--class", "11", *options, "--", *names],
        env={**os.environ,
             "NATIONAL_REGISTER_URL": f"http://127.0.0.1:{port}/national",
             "INTERNATIONAL_REGISTER_URL": f"http://127.0.0.1:{port}/international"},
        capture_output=True, encoding="utf-8", timeout=120)


# With no requests, the report lists a name's spellings. Whichever searches would check them all have
# to find the identical mark, so one of them must begin the key that the register files it under.
names = [name for c in CHARACTERS for name in (f"x{c}y", f"e{c}")]
missed = []
for start in range(0, len(names), 2000):
    batch = names[start:start + 2000]
    run = screen(batch, "--national-requests=0", "--international-requests=0")
    assert run.returncode == 1, run.stderr
    for name, section in zip(batch, run.stdout.split("\n\n== ")[:-2], strict=True):
        spellings = section.split("not searched):\n")[1].split()
        if not any(map(key_of(name).startswith, spellings)):
            missed.append(name)
assert not missed, f"{len(missed)} names would miss their marks, such as {missed[::len(missed) // 9 + 1]}"

# Real searches, for names that mix kinds of character, however rare, or that have just one kind.
rng = random.Random(1)
kinds = collections.defaultdict(list)
for c in CHARACTERS:
    kinds[unicodedata.category(c), unicodedata.decomposition(c).startswith("<")].append(c)
names = ["".join(rng.choice(kind) for kind in rng.sample(list(kinds.values()), 4)) for _ in range(200)]
names += ["".join(rng.choices(kind, k=2)) for kind in kinds.values() for _ in range(3)]
names += ["🅼🅴🆃🆁🅾", "🅼etro", "Lumo™ Pro", "🅼™"]
serve(port, cap=len(names), registers={
    "national": [mark(f"N{n}", name, "Rival", [11]) for n, name in enumerate(names)], "international": []})

for n, name in enumerate(names):
    run = screen([name])
    is_listed = any("CONFLICT" in row and f" N{n} " in row for row in run.stdout.split("\n"))
    is_warned = run.returncode == 1 and "WARNING" in run.stdout
    is_refused = run.returncode == 2 and "no letter or digit" in run.stderr
    assert is_listed or is_warned or is_refused, run
    if any(unicodedata.category(c) in ("Lu", "Ll", "Nd") for c in name):
        assert is_listed and run.returncode == 0, run
