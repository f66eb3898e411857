# Reviews

The bugs below have since been fixed. So have four of the gaps: as many names as requests, the two in
which a failing register is never asked for the name, and a second `--rules`. The other gaps remain.

## 2027-01-09, at edec64b

Two bugs, in each of which a taken name is reported clear, with exit 0.

### What I tried
All with the built command, against registers on the loopback address. These showed nothing else wrong:
- README.md's examples, odd rules files and addresses, repeated names and classes, and `--top 0`.
- 200 random sets of marks, caps and allowances, with and without `--client`, against a model of my own.
- 1,500 random Unicode names, and some 50 names and owners in other alphabets and styles.
- Answers that were malformed, compressed, cut short or dripped out, and statuses 400, 429 and 500.
- 50 names with `--deep`, against 50,000 marks at each register. That took 1,598 requests and 15 s.

### Bugs
To see both, give the demo's register three marks, all live in class 11:

    (cd demo; python3 -B -c 'from registers import *
    held = [mark(name, name, "Rival", [11]) for name in ["CŒUR", "ⓁⓊⓂⓄ", "METRO"]]
    serve(8765, {"national": held, "international": []}, 50); time.sleep(30)') & sleep 1
    export NATIONAL_REGISTER_URL=http://127.0.0.1:8765/national
    export INTERNATIONAL_REGISTER_URL=http://127.0.0.1:8765/international

**1. A name with œ, æ, ø, ł or ı misses a mark that's spelled just the same.**
- Input: `tmp/main --rules demo/rules.json --class 11 Cœur`
- Right answer: CŒUR first, as a CONFLICT, or else the WARNING and exit 1. SPEC.md says that an exact
  live match always ranks first, and that a variation is checked only by a search that covers it. This
  register does all that README.md asks, which doesn't include finding œ under oe, or æ under ae. Its
  own comment says "Letters such as ø and æ stay".
- What it did: it searched for the prefix `coeu`, printed "The searches found no close mark." and
  "Variations checked at both registers: 14 of 14.", and gave exit 0. `--deep` missed it too, with 19 of
  19 patterns checked.
- Smørrebrød, Æble, Łowicz and Işık each came out clear beside an identical mark, and Smørrebrød did
  with `--deep` too. So did Hawaiʻi, Чайка, バンダイ, 삼성 and टाटा, though for those it may be the demo's
  register that's wrong. Café and Straße are found.

**2. Circled and small-capital letters don't count as the letters that they are.**
- Input: `tmp/main --rules demo/rules.json --class 11 Lumo`, and then the same for `Ⓜetro` and `ᴍᴇᴛʀᴏ`.
- Right answer: ⓁⓊⓂⓄ is a CONFLICT for the first, and METRO for the others. README.md says that styled
  letters don't count as differences, and 𝐌etro does find METRO.
- What it did: each got "The searches found no close mark.", every variation checked, and exit 0. For
  Lumo the register did return the mark (`prefix  lumo    full: 1 mark`), and it was neither listed nor
  counted. Ⓜetro was searched for as `etro`, with no warning that a letter was lost.

### Known gaps, for the owner to decide
README.md or NOTES.md allows each of these, and I saw each. Those marked † were settled by a ticket.

With exit 0:
- † A register whose total counts only what it sent passes for full, so a LUMO that it held back is missed.
- † One register passes for two, even if the addresses differ only by `localhost` and `LOCALHOST`, or by
  a final `?`. The other register's LUMO is missed.
- † With `["$", "s"]`, Cash misses CA$H. With `--deep`, Blue Finch misses FYNCH LIGHTING, and with the
  rules `{}` Nordika misses NODRIKA.
- † An exact live LUMORA with no classes falls under "Not shown", behind 20 registrations of LUMORAS.
- `--client` overlooks symbols as well as punctuation, so `--client "A+ Ltd"` leaves out A Ltd's mark.
  The report doesn't name the owners that it left out, so the lawyer can't see that.
- If one answer gives a registration to the client and a later one gives it to a rival, at the same
  score, it's left out as the client's.

With the WARNING and exit 1, but an exact live match unlisted and requests to spare:
- If a register rejects searches of over six letters, Nordikalighting gets one request and no shorter one.
- If it gives a 500 for every substring search, Kwiklite gets four of those with the demo's rules, and
  the register is given up before any prefix is tried.
- † One byte that isn't UTF-8, in another mark's owner, loses the whole answer.

A small thing: a request that's given up after 30 s is logged as "the call's timeout (10 s by default)
ran out".

## 2027-01-09, a second look, at 0a8b524

I found no bug of a new kind. The two above are still there, and reach further than they say.

### What I tried
All with the built command, against registers on the loopback address. These showed nothing else wrong:
- Some 600 random rule sets with symbols, `start` and `end`, against a model of my own, at registers that
  cap, reject short searches and send malformed marks. With ample requests, every variation that could
  be checked was, and its mark was listed.
- Each letter and digit below U+20000, against its other case and its decomposed and plain forms.
- Line breaks and escapes in a mark, missing and mistyped fields, repeated JSON names, huge totals, and
  a Retry-After that's huge, negative or a date.
- Rules that are cut short, given twice in one file, piped or linked. Names that look like options.
- A key in an address, which stays out of the report. Signals during a wait, which leave no report.
- Up to 300 names, 30,000 variations, and caps of 25 and 10,000 at registers of 100,000 marks. The
  slowest run took 12 s.

### Bugs
To see these, set the two addresses as above, and start this register. The escapes are there because
the characters look just like the ordinary ones, and they need a UTF-8 locale.

    (cd demo; python3 -B -c 'from registers import *
    held = [mark(name, name, "Rival", [11]) for name in ["كتاب", "日本", "\ufee7\ufeee\ufead"]]
    held += [mark("1", "LUMOS", "Ⓑ Design", [11]), mark("2", "ĐÔNG", "Rival", [11])]
    serve(8765, {"national": held, "international": []}, 50); time.sleep(30)') & sleep 1

**1. Arabic and Chinese names miss an exact live match when they're in the forms that a PDF often gives.**
This is bug 2 above, in other scripts: Arabic's presentation forms, and the Kangxi radicals.
- Input: `tmp/main --rules demo/rules.json --class 11 $'\ufedb\ufe98\ufe8e\ufe8f' $'\u2f47本' نور`
- Right answer: a CONFLICT for each, since each is a held mark in another form of the same letters.
  README.md says that styled letters don't count as differences, and the register ignores them as it's
  asked to. Refusing the first two names would also be safe.
- What it did: all three got "The searches found no close mark." and 1 of 1 checked, with exit 0. The
  second was searched for as `本`, with no warning that half of it was lost. For the third, the register
  returned the mark (`full: 1 mark`), and it was neither listed nor counted.
- The same goes for L⃝U⃝M⃝O⃝, which is returned for Lumo and dropped. 7️⃣LUX is only 80% for 7Lux.

**2. `--client` leaves out a rival whose name differs by a circled letter.** This too goes with bug 2 above.
- Input: `tmp/main --rules demo/rules.json --class 11 --client "Ⓐ Design" Lumo`
- Right answer: Ⓑ Design's LUMOS is listed. A and B are different letters in any style, and NOTES.md's
  rule 10 says that another owner's mark is never left out.
- What it did: it printed "Left out as the client's own: 1 close mark." and no table, with exit 0.

Bug 1 above also takes in đ, which is common in Vietnamese. Đông comes out clear beside ĐÔNG, with exit 0.

### Known gaps, for the owner to decide
README.md or NOTES.md allows each of these, and I saw each. The first two matter most.

With the WARNING and exit 1, but an exact live match unlisted:
- **With as many names as requests, searches are no longer shared.** On the demo, the 19 names
  `"Lumora "{A..R}x "Lumora Pro"` take 4 requests in all, check all 325 variations and find LUMORA PRO.
  With `{A..T}` there are 21 names, which take all 40 requests, check 22 of 361 and miss it.
- **After a search fails, a wider one may be tried, and the name's own never is.** Say that a register
  gives a 504 for searches under five letters, as a busy one might. With the demo's rules, Quicksilver
  gets `quic` twice and `qui` twice, and the register is given up with 16 requests left. With
  `--national-requests 1`, QUICKSILVER is found.
- An exact live mark is dropped if it has no `classes`, or its `owner` is a list of joint owners. The
  log says "1 unreadable", and doesn't say which mark that was.

With exit 0:
- A mark that's inside the name is close, but isn't sought, even with `--deep`. Nikelighting misses NIKE,
  and on the demo MyLumoraLamp misses Lumora. README.md's list of what `--deep` misses leaves this out.
- Punctuation changes which marks are close, since it ends a word. With `--deep`, ABC Lighting lists ABC
  but not A.B.C., and A.B.C. Lighting lists neither. Levi's Lighting lists LEVI'S LAMPS but not
  LEVIS LAMPS.

Neither README.md nor NOTES.md mentions this one. A second `--rules` silently replaces the first, though
`--class` and `--client` add up. With the demo's rules and then `{}`, Kwiklite misses QUICKLIGHT, with exit 0.
