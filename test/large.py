#!/usr/bin/env python3
# Runs the built command over real sockets, with over a dozen names against two crowded registers, and
# checks the report against what those registers hold.
import os
import pathlib
import random
import re
import subprocess
import sys

demo = pathlib.Path(__file__).resolve().parent.parent / "demo"
sys.dont_write_bytecode = True
sys.path.insert(0, str(demo))
from registers import key_of, mark, serve

NAMES = """Kwiklite Lumo Fizzix Flickster Sunkiss Zookeeper Exakta Quill Mimosa 4Kicks Skylumix
    Quicksilverfoxclassics Crèmelux H₂Oasis""".split()
# Each is a name that the rules make of a candidate, and is planted in the international register.
VARIATIONS = {"Kwiklite": "quiklight", "Fizzix": "phizzyx", "Flickster": "flikstr", "Exakta": "xacta"}
SYLLABLES = """ka ko qui kwi ck li ly te lite light ma ra son ic ex ta ne vo ri sun fi lu mo ster
    ba de go pa tri an el or us im ve sil fox sky zo per""".split()
ALLOWED = 60
CAP = 200

rng = random.Random(1)


def crowd(letter):
    return [
        mark(f"{letter}{n}", "".join(rng.choices(SYLLABLES, k=rng.randint(3, 5))), "Crowd", [rng.randint(12, 45)])
        for n in range(200_000)
    ] + [mark(f"{letter}-lumo-{n}", f"Lumo {n}", "Crowd", [12]) for n in range(CAP)]


port = int(os.environ["PORT"])
requests = serve(port, cap=CAP, registers={
    "national": crowd("N") + [mark(f"exact-{name}", name.upper(), "Rival", [11]) for name in NAMES],
    "international": crowd("W") + [mark(f"near-{name}", key, "Rival", [11]) for name, key in VARIATIONS.items()],
})
run = subprocess.run(
    [os.environ["PROGRAM"], "--rules", demo / "rules.json", "--class", "11", "--changes", "3",
     f"--national-requests={ALLOWED}", f"--international-requests={ALLOWED}", *NAMES],
    env={**os.environ,
         "NATIONAL_REGISTER_URL": f"http://127.0.0.1:{port}/national",
         "INTERNATIONAL_REGISTER_URL": f"http://127.0.0.1:{port}/international"},
    capture_output=True, text=True, timeout=120)
assert (run.returncode, run.stderr) == (1, ""), run
assert requests.count("national") == requests.count("international") == ALLOWED, requests

sections = re.split(r"^== .* ==\n", run.stdout, flags=re.M)[1:]
assert len(sections) == len(NAMES) + 2
for name, section in zip(NAMES, sections):
    table, coverage = section.split("\n\n", 1)
    numbers = [re.search(r"national +(\S+)", row)[1] for row in table.splitlines()[1:] if row[0] == " "]
    assert len(numbers) == len(set(numbers)), section

    unchecked = [key for line in coverage.splitlines() if line.startswith("  ") for key in line.split()]
    checked, total = map(int, re.search(r"(\d+) of (\d+)", coverage).groups())
    assert checked + len(set(unchecked)) == total, section

    # More marks begin with "lumo" than the cap allows, so no search can check it.
    if name == "Lumo":
        assert "lumo" in unchecked and "WARNING" in coverage, section
    else:
        assert numbers[0] == f"exact-{name}" and key_of(name) not in unchecked, section
    if name in VARIATIONS:
        assert f"near-{name}" in numbers or VARIATIONS[name] in unchecked, section
