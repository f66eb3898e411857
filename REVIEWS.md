# Reviews

## 2027-01-09, at edec64b

Two bugs, in each of which a taken name is reported clear, with exit 0.

### What I tried
All with the built command, against registers on the loopback address. These showed nothing else wrong:
- README.md's examples, odd rules files and addresses, repeated names and classes, and `--top 0`.
- 200 random sets of marks, caps and allowances, with and without `--client`, against a model of my own.
- 1,500 random Unicode names, and some 50 names and owners in other alphabets and styles.
- Answers that were malformed, compressed, cut short or dripped out, and statuses 400, 429 and 500.
- 50 names with `--deep`, against 50,000 marks at each register. That took 1,598 requests and 15 s.

### Bugs
To see both, give the demo's register three marks, all live in class 11:

    (cd demo; python3 -B -c 'from registers import *
    held = [mark(name, name, "Rival", [11]) for name in ["CŒUR", "ⓁⓊⓂⓄ", "METRO"]]
    serve(8765, {"national": held, "international": []}, 50); time.sleep(30)') & sleep 1
    export NATIONAL_REGISTER_URL=http://127.0.0.1:8765/national
    export INTERNATIONAL_REGISTER_URL=http://127.0.0.1:8765/international

**1. A name with œ, æ, ø, ł or ı misses a mark that's spelled just the same.**
- Input: `tmp/main --rules demo/rules.json --class 11 Cœur`
- Right answer: CŒUR first, as a CONFLICT, or else the WARNING and exit 1. SPEC.md says that an exact
  live match always ranks first, and that a variation is checked only by a search that covers it. This
  register does all that README.md asks, which doesn't include finding œ under oe, or æ under ae. Its
  own comment says "Letters such as ø and æ stay".
- What it did: it searched for the prefix `coeu`, printed "The searches found no close mark." and
  "Variations checked at both registers: 14 of 14.", and gave exit 0. `--deep` missed it too, with 19 of
  19 patterns checked.
- Smørrebrød, Æble, Łowicz and Işık each came out clear beside an identical mark, and Smørrebrød did
  with `--deep` too. So did Hawaiʻi, Чайка, バンダイ, 삼성 and टाटा, though for those it may be the demo's
  register that's wrong. Café and Straße are found.

**2. Circled and small-capital letters don't count as the letters that they are.**
- Input: `tmp/main --rules demo/rules.json --class 11 Lumo`, and then the same for `Ⓜetro` and `ᴍᴇᴛʀᴏ`.
- Right answer: ⓁⓊⓂⓄ is a CONFLICT for the first, and METRO for the others. README.md says that styled
  letters don't count as differences, and 𝐌etro does find METRO.
- What it did: each got "The searches found no close mark.", every variation checked, and exit 0. For
  Lumo the register did return the mark (`prefix  lumo    full: 1 mark`), and it was neither listed nor
  counted. Ⓜetro was searched for as `etro`, with no warning that a letter was lost.

### Known gaps, for the owner to decide
README.md or NOTES.md allows each of these, and I saw each. Those marked † were settled by a ticket.

With exit 0:
- † A register whose total counts only what it sent passes for full, so a LUMO that it held back is missed.
- † One register passes for two, even if the addresses differ only by `localhost` and `LOCALHOST`, or by
  a final `?`. The other register's LUMO is missed.
- † With `["$", "s"]`, Cash misses CA$H. With `--deep`, Blue Finch misses FYNCH LIGHTING, and with the
  rules `{}` Nordika misses NODRIKA.
- † An exact live LUMORA with no classes falls under "Not shown", behind 20 registrations of LUMORAS.
- `--client` overlooks symbols as well as punctuation, so `--client "A+ Ltd"` leaves out A Ltd's mark.
  The report doesn't name the owners that it left out, so the lawyer can't see that.
- If one answer gives a registration to the client and a later one gives it to a rival, at the same
  score, it's left out as the client's.

With the WARNING and exit 1, but an exact live match unlisted and requests to spare:
- If a register rejects searches of over six letters, Nordikalighting gets one request and no shorter one.
- If it gives a 500 for every substring search, Kwiklite gets four of those with the demo's rules, and
  the register is given up before any prefix is tried.
- † One byte that isn't UTF-8, in another mark's owner, loses the whole answer.

A small thing: a request that's given up after 30 s is logged as "the call's timeout (10 s by default)
ran out".
