#!/usr/bin/env python3
# Runs the built command over real sockets, with over a dozen names against two crowded registers, and
# checks the report against what those registers hold.
import os
import pathlib
import random
import re
import subprocess
import sys

demo = pathlib.Path(__file__).resolve().parent.parent / "demo"
sys.dont_write_bytecode = True
sys.path.insert(0, str(demo))
from registers import key_of, mark, serve

NAMES = """Kwiklite Lumo Fizzix Flickster Sunkiss Zookeeper Exakta Quill Mimosa 4Kicks Skylumix
    Quicksilverfoxclassics Crèmelux H₂Oasis""".split()
# Each is a name that the rules make of a candidate, and is planted in the international register.
VARIATIONS = {"Kwiklite": "quiklight", "Fizzix": "phizzyx", "Flickster": "flikstr", "Exakta": "xacta"}
# Each takes --deep to be sure of finding, and is planted in the national register.
HIDDEN = {"Sunkiss": "Ecosunkyszone", "Zookeeper": "The Zookeeper", "Crèmelux": "Crimelux"}
SYLLABLES = """ka ko qui kwi ck li ly te lite light ma ra son ic ex ta ne vo ri sun fi lu mo ster
    ba de go pa tri an el or us im ve sil fox sky zo per""".split()
ALLOWED = 60
DEEP_ALLOWED = 250
CAP = 200

rng = random.Random(1)


def crowd(letter):
    return [
        mark(f"{letter}{n}", "".join(rng.choices(SYLLABLES, k=rng.randint(3, 5))), "Crowd", [rng.randint(12, 45)])
        for n in range(200_000)
    ] + [mark(f"{letter}-lumo-{n}", f"Lumo {n}", "Crowd", [12]) for n in range(CAP)]


port = int(os.environ["PORT"])
requests = serve(port, cap=CAP, registers={
    "national": crowd("N") + [mark(f"exact-{name}", name.upper(), "Rival", [11]) for name in NAMES]
    + [mark(f"hidden-{name}", held, "Rival", [11]) for name, held in HIDDEN.items()],
    "international": crowd("W") + [mark(f"near-{name}", key, "Rival", [11]) for name, key in VARIATIONS.items()],
})


def screen(allowed, *options):
    requests.clear()
    run = subprocess.run(
        [os.environ["PROGRAM"], "--rules", demo / "rules.json", "--class", "11", "--changes", "3",
         f"--national-requests={allowed}", f"--international-requests={allowed}", *options, *NAMES],
        env={**os.environ,
             "NATIONAL_REGISTER_URL": f"http://127.0.0.1:{port}/national",
             "INTERNATIONAL_REGISTER_URL": f"http://127.0.0.1:{port}/international"},
        capture_output=True, text=True, timeout=120)
    assert (run.returncode, run.stderr) == (1, ""), run
    return re.split(r"^== .* ==\n", run.stdout, flags=re.M)[1:]


def count_close(shortlist):
    rows = sum(line.startswith(" ") for line in shortlist.splitlines())
    return rows + sum(map(int, re.findall(r"^(?:Not shown|Left out as the client's own): (\d+)", shortlist, flags=re.M)))


sections = screen(ALLOWED)
assert requests.count("national") == requests.count("international") == ALLOWED, requests

assert len(sections) == len(NAMES) + 2
for name, section in zip(NAMES, sections):
    table, coverage = section.split("\n\n", 1)
    numbers = [re.search(r"national +(\S+)", row)[1] for row in table.splitlines()[1:] if row[0] == " "]
    assert len(numbers) == len(set(numbers)), section

    unchecked = [key for line in coverage.splitlines() if line.startswith("  ") for key in line.split()]
    checked, total = map(int, re.search(r"(\d+) of (\d+)", coverage).groups())
    assert checked + len(set(unchecked)) == total, section

    # More marks begin with "lumo" than the cap allows, so no search can check it.
    if name == "Lumo":
        assert "lumo" in unchecked and "WARNING" in coverage, section
    else:
        assert numbers[0] == f"exact-{name}" and key_of(name) not in unchecked, section
    if name in VARIATIONS:
        assert f"near-{name}" in numbers or VARIATIONS[name] in unchecked, section

# With --client, the crowd's close marks are only counted, the rivals' are all listed, and the rest is the same.
for before, after in zip(sections, screen(ALLOWED, "--client", "CROWD.", "--client", "Rival Holdings"), strict=True):
    if "Variations checked" not in before:
        assert after == before, after
        continue
    (old_list, old_coverage), (new_list, new_coverage) = before.split("\n\n", 1), after.split("\n\n", 1)
    assert new_coverage == old_coverage and count_close(new_list) == count_close(old_list), after
    assert "Crowd" not in new_list and "Not shown" not in new_list, after
    assert new_list.count("Rival") >= old_list.count("Rival"), after

# With --deep, each name's own patterns are worked out here, and held against the searches in the log.
sections = screen(DEEP_ALLOWED, "--deep")
logs = [re.findall(r"^(prefix|substring) +(\S+) +(\w+)", log, flags=re.M) for log in sections[-2:]]
assert [len(log) for log in logs] == [requests.count("national"), requests.count("international")]
assert all(len(log) <= DEEP_ALLOWED for log in logs), requests


def is_checked(pattern, log):
    runs = pattern.split("*")
    return any(
        outcome == "full" and (runs[0].startswith(text) if kind == "prefix" else any(text in run for run in runs))
        for kind, text, outcome in log)


for name, section in zip(NAMES, sections):
    counts, *lines = section.split("Patterns checked at both registers: ")[1].splitlines()
    unchecked = [pattern for line in lines if line.startswith("  ") for pattern in line.split()]
    checked, total = map(int, re.findall(r"\d+", counts))
    assert checked + len(set(unchecked)) == total, section

    key = key_of(name)
    for pattern in [f"*{key}*", *(f"{key[:at]}*{key[at + 1:]}" for at in range(len(key))), *unchecked]:
        assert (pattern not in unchecked) == all(is_checked(pattern, log) for log in logs), (pattern, section)
    if name in HIDDEN:
        assert f"hidden-{name} " in section, section
