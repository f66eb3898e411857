# tooclose

Before a design studio draws a logo, it wants to know whether a proposed brand name is too close to a
registered trademark. This command screens names against a national and an international register, and
prints a shortlist of close marks for a lawyer.

The registers offer only prefix and substring searches, cap their results and allow few requests. So the
command makes *variations* of each name from the studio's sound and spelling rules, such as `quiklight`
for Kwiklite, and chooses a few searches that cover as many as it can. The report names every variation
that it couldn't check.

## Try it

Build the command and start two made-up registers, which stop after ten minutes. Then screen a name for
lamps, which are in class 11 of the Nice classification of goods.

    stet build
    python3 demo/registers.py 8765 & sleep 1
    export NATIONAL_REGISTER_URL=http://127.0.0.1:8765/national
    export INTERNATIONAL_REGISTER_URL=http://127.0.0.1:8765/international
    tmp/main --rules demo/rules.json --class 11 Kwiklite

It prints this report. The exit code is 0, which means that every variation was checked, and not that
the name is free.

    == Kwiklite, in class 11 ==
    Score  Match     Goods    Status   Mark          Register       Number  Classes  Owner
      100  CONFLICT  same     live     Kwik-Lite     national       N-1002  9,11     Brightside Ltd
       92  92%       same     live     QUICKLIGHT    national       N-1001  11       Harbor Lamps
       68  86%       related  pending  Kwiklyte Pro  international  W-77    9        Nordlys AS
       25  exact     other    expired  KWIKLITE      national       N-1003  34       Old Match Co

    Variations checked at both registers: 41 of 41.

    == Searches of the national register ==
    substring  lite   full: 3 marks
    substring  light  full: 1 mark
    substring  lyte   full: 0 marks

    == Searches of the international register ==
    substring  lite   full: 0 marks
    substring  light  full: 0 marks
    substring  lyte   full: 1 mark

You can give several names at once. Each gets its own section, and they share the requests.

## Reading the report

**Match** says how much the mark resembles the name. It's "exact" if they differ only in case, accents,
spaces, punctuation or styles, as H₂O and H2O do. It's CONFLICT if the mark is also live and in one of
your classes. Conflicts always come first.

**Score** orders the other marks. It's the resemblance, times 80% for related goods or a mark with no
classes, or 50% for other goods. A dead mark's score is then halved. So Kwiklyte Pro, for related goods,
gets 80% of 86, which is 68.

A mark is dead if its status is dead, expired, abandoned, cancelled, canceled, withdrawn or refused. Any
other status counts as live, including pending.

A mark that's found is *close* if it resembles the name by 65% or more, and only close marks are listed.
These always are, though none of them makes a match exact:

| At least | The mark | For Kwik Lite |
|-|-|-|
| 90% | has the same words, apart from order, repeats and common words, with at least one left | LITE KWIK |
| 70% | has a *key word* of the name as a word: one of three characters or more that isn't common | KWIK PLUMBING |
| 65% | is a variation, or has one of four characters or more inside it | ECOKWIKLYTEZONE |

### When something wasn't checked

A variation is *checked* when both registers have answered a search that covers it in full. The demo's
registers return at most three marks, and the international one has four that begin with Lumo.

    tmp/main --rules demo/rules.json --class 11 Lumo

So this run exits with 1, and below its shortlist it says:

    Variations checked at both registers: 6 of 7.
    WARNING: the name's own spelling wasn't checked, so an exact match may be missing.
    Not checked (international: results capped):
      lumo

Every unchecked variation is listed in that way, with the reason. The WARNING is added when one of them
is the name's *own spelling*, which is its letters and digits with no rule applied.

## The studio's rules

Every run needs a rules file, and [demo/rules.json](demo/rules.json) is one to start from. Each of its
four fields is optional.

    {
      "sounds": [{"alike": ["c", "k", "ck"]}, {"alike": ["er", "r", "a"], "at": "end"}],
      "spellings": [{"alike": ["i", "y"]}, {"alike": ["&", "and"]}],
      "common_words": ["the", "and"],
      "related_classes": [[9, 11], [18, 25]]
    }

In `sounds` and `spellings`, any spelling in an `alike` list can stand for any other, anywhere in a name
unless `at` is `start` or `end`. Classes that share a group in `related_classes` are related goods.

`common_words` lists the words that don't tell names apart. They ignore case, accents and styles, and
each entry has to be exactly one word.

A spelling can also be one symbol or punctuation mark, as in `["&", "and"]` or `["$", "s"]`. Wherever a
name has that symbol, the rule's other spellings can stand for it, so Ca$h finds CASH. A symbol is at
the start if no letter or digit comes before it, and at the end if none follows.

**In the other direction, a symbol stands only for a whole word of the name.** Oak and Ember finds
OAK & EMBER, but Panda gains nothing. Variations are letters and digits alone, so that one is `oakember`,
and a match that needs such a change isn't exact.

## Options and exit codes

| Option | Default | Meaning |
|-|-|-|
| `--rules FILE` | required | The studio's rules. A second `--rules` is refused |
| `--class N` | required | A Nice class of the goods, from 1 to 45. Repeat it for more |
| `--client OWNER` | none | Leave out that owner's marks. Repeat it for each name that the client holds marks under |
| `--changes N` | 2 | The most rule changes in one variation. Each step up multiplies the variations |
| `--deep` | off | Also look inside marks, word by word, and one letter away |
| `--national-requests N`, `--international-requests N` | 20 | The most requests to send to that register, for all the names together |
| `--top N` | 20 | How many marks to list for each name. The rest are counted, and a conflict is never cut |

A name that's only numbers from 1 to 45, commas and spaces is refused, since `--class 9 12,14` would
otherwise screen "12,14" and leave those classes out. To screen such a name, write `'#12,14'`.

| Exit code | Meaning |
|-|-|
| 0 | Every variation, and with `--deep` every pattern, was checked, whatever marks were found. |
| 1 | Some weren't checked, and the report lists them. |
| 2 | There's a mistake in the options, the names, the rules or the addresses, and nothing was searched. |
| 3 | The report couldn't be written. |

The two registers' addresses are refused if they're the same, or differ only by a final slash.

## Looking deeper

Nordika has every variation checked, and no close mark. With `--deep`, it has two, and its report begins
as shown.

    tmp/main --rules demo/rules.json --class 11 --deep Nordika

    == Nordika, in class 11 ==
    Score  Match  Goods  Status  Mark         Register  Number  Classes  Owner
       90  90%    same   live    THE NORDIKA  national  N-1006  11       Fjord Lighting
       85  85%    same   live    NORMIKA      national  N-1007  11       Normika AB

    Variations checked at both registers: 14 of 14.
    Patterns checked at both registers: 21 of 21.

It looks for these patterns, in which a `*` stands for any letters and digits, or none. A mark earns
nothing just for fitting one.

1. Each variation may be anywhere in a mark, as in `*nordyka*`.
2. So may each key word, as in `*finch*` for Blue Finch.
3. If the name has three characters or more, each in turn is replaced by a `*`, from `*ordika` to
   `nordik*`. These catch one letter changed, added or dropped.

**It needs more requests.** Here it takes five at each register, in place of one. Each first gets the
same searches as without `--deep`, and the patterns get only what's left of its allowance, so raise that
for several names. Add `--national-requests 4`, and NORMIKA is missed, the exit code is 1, and the
section ends:

    Patterns checked at both registers: 19 of 21.
    Not checked (national: not searched):
      no*dika nor*ika

A pattern is checked when, at each register, one search that's bound to find every mark that fits it
returned in full. That's a substring within one of its runs of letters, or a prefix of what precedes its
first `*`. A short name's patterns take wide searches, which are often capped. If the log doesn't say
that the searches were stopped, more requests won't help, even for a pattern that's "not searched".

## Leaving out the client's own marks

A client that extends its brand already owns close marks. `--client` counts those in place of listing
them, with or without `--deep`, and they take up none of `--top`.

    tmp/main --rules demo/rules.json --class 11 --deep --client "Aurora SpA" "Lumora Home"

    == Lumora Home, in class 11 ==
    Score  Match  Goods  Status  Mark        Register  Number  Classes  Owner
       70  70%    same   live    LUMORA PRO  national  N-1009  11       Brightside Ltd
    Left out as the client's own: 2 close marks.

    Variations checked at both registers: 11 of 11.
    Patterns checked at both registers: 23 of 23.

The whole owner has to match, apart from case, accents, styles, spaces and punctuation. So this takes
AURORA S.p.A., but not Aurora SpA Holdings, Ⓑ Aurora SpA or a mark with no owner. The searches, the
scores, what's checked and the exit code are the same as without it.

**A CONFLICT is still listed first, even if it's the client's,** as Aurora's Lumora is if you screen
Lumora. It isn't counted as left out, and takes up none of `--top` either.

## How a close mark can be missed with exit 0

Exit 0 means that the variations and patterns were checked. It doesn't mean that every mark that a
lawyer would call close is listed. One that isn't sought is listed only if another search happens to find
it.

- Without `--deep`, only the variations are sought, so Nordika misses THE NORDIKA and NORMIKA. A
  spelling that the rules don't make, or that takes more than `--changes`, is no variation.
- A mark that's inside the name isn't sought, even with `--deep`, so Nikelighting misses NIKE.
- `--deep` doesn't seek a varied key word, two letters swapped, or a changed letter in a variation. So
  Blue Finch can miss FYNCH LIGHTING, and Nordika can miss NODRIKA and NORMYKA.
- A symbol stands only for a whole word of the name, so with `["$", "s"]` Cash still misses CA$H.
- Only a name that has a letter such as œ is searched for with it, so Coeur may miss CŒUR. In the same
  way, Metro may miss ᴍᴇᴛʀᴏ and 🅼ETRO, at a register that doesn't know those styles.
- A letter that only looks like another, such as Cyrillic о, isn't taken for that letter.
- Punctuation ends a word, so Levi's Lighting lists LEVI'S LAMPS but not LEVIS LAMPS.
- `--top` can cut any mark but a conflict, and the report then only counts it. An exact live match that
  has no classes is no conflict.
- `--client` tells owners apart only by name. So it also leaves out the marks of another company with
  that name, or with one that differs by a symbol, as A+ Ltd does from A Ltd. The report counts them,
  but doesn't name their owners.
- If one answer gives a registration to the client and another gives it to a rival, it's left out when
  the client's version ranks higher, or ties and was found first.
- A register's total is taken on trust. If it counts only the marks that were sent, a capped answer passes
  for a full one.
- A register may file a mark under neither of the name's own spellings. That could happen if it keeps œ
  but not ø, or if its Unicode tables are too old to know one of the name's letters.
- Two different addresses for one register pass for both registers, so the other is never searched.

## Other alphabets and styles

We can't know whether a register keeps a letter such as œ or ø, so a name that has one gets a second own
spelling, which keeps them all: `cœur` beside `coeur`. It's what the demo's registers make of the name,
so it also has no marks on its letters, and Чайка gets `чаика`. It's one more variation, and is searched
for, checked and reported like the first. The studio's rules aren't applied to it.

In names, marks, owners and rules, these count as the letters or digits that they show:

- Circled, squared and small-capital Latin letters, as in Ⓜ, 🅜, 🄼, 🅼, 🆗 and ᴍ.
- Circled digits, as in ① and ❶. A circle, a keycap or another mark that encloses one counts for
  nothing.
- Mathematical, wide, narrow, raised and lowered forms, and ligatures, as in 𝐊, Ｋ, ｶ, ², ₂ and ﬁ.
- Arabic and Hebrew presentation forms and the Kangxi radicals, which text from a PDF often has.

™, ® and © stay symbols, and so do other signs, such as ⒜, ㋐, ㈱, flags and the CJK radicals that aren't
Kangxi's.

The demo's registers see no letter at all in a name such as 🅼🅴🆃🆁🅾, so no search could find an identical
mark. Such a name does find METRO, but it always has a variation that's "not searched", the WARNING and
exit 1.

## What a register has to offer

`GET URL/marks?prefix=kwi` and `GET URL/marks?substring=lite` search the marks' names, ignoring case,
accents, styles, spaces and punctuation. `total` counts every match, even if `marks` is capped, and
`owner` is optional. A 400 or 422 means that the register won't run that search.

    {"total": 1, "marks": [
      {"number": "N-1002", "name": "Kwik-Lite", "owner": "Brightside Ltd", "status": "live", "classes": [9, 11]}
    ]}

A mark that doesn't have this shape is malformed. That includes one with no `classes` field, or with a
list for its `owner`. It's dropped even if it's an exact match, and the others are kept, but the answer
counts as capped whatever its total, so it checks no variation or pattern. The log then says, for
example, `capped: 1 of 2, 1 unreadable`.

The command has never been run against a real register. One with another protocol needs a gateway, or
its own version of src/register.stet.

## What's proved, and what's only tested

`stet prove` proves the claims in the source for every input, and `stet test --scripts` runs the tests.

Two limits apply to all the proofs. They're about runs that finish, so nothing proves that the command
can't panic or run out of memory. And they compare names and owners by their letters and digits.
Reducing a name to those is only tested, and a letter that's lost there could hide even an exact match.

### The three promises in [SPEC.md](SPEC.md)

**A variation counts as checked only when a search that covers it returned in full.** This is proved,
for each register, and for the patterns of `--deep` too. An answer is full just when it's a readable 200
with as many marks as its total, none of them repeated or malformed. If the register is honest, every
mark that fits a checked variation or pattern was therefore found. Building a search's URL and reading
the JSON are only tested.

**An exact live match in the same kind of goods always ranks first.** This is proved for every
well-formed mark in a readable answer. Just those matches are marked CONFLICT, and neither `--top` nor
`--client` takes one off the list. Choosing the searches, and so whether the mark is found at all, is
only tested.

**The same registration found by several searches appears once per candidate name.** This is proved.
Each close registration that was found is listed or counted just once, and no other is. Which version is
listed, if a registration that's no conflict changed between answers, is only tested.

### Also proved

- A name's own spellings are always among its variations, and one that can't be searched for is always
  unchecked.
- With `--deep`, there's a pattern for each variation, each key word and, in a name of three characters
  or more, each character. A request goes to the patterns only when no search is planned for the
  variations.
- A register is sent no more requests than its option allows, counting those that failed. The HTTP
  client is told not to retry, follow a redirect or keep its connection open.
- After a search fails, the next one that's planned is a whole own spelling, as a prefix, if any is
  unchecked and hasn't been tried that way. When a register turns a search down, its Retry-After is
  read.
- Every well-formed mark in a full or capped answer is compared with every name, even if the register
  failed afterward. None is made up, or put down to the wrong register.
- A mark resembles a name by at least 90% for the same words, 70% for a key word and 65% for a
  variation.
- Marks that aren't conflicts are listed by score, and are cut only to fit `--top`.
- A close mark is left out as the client's just when its owner matches a `--client`, unless it's a
  conflict or the owner has an unreadable character. That changes no score or order, and takes up none
  of `--top`.
- Each name has a section in the report. It has each listed mark's name, status, register and number,
  the counts of those not shown and left out, and each unchecked variation and pattern.
- The report is all that goes to standard output. Once it's written, the exit code is 0 if nothing is
  unchecked, and 1 otherwise. If it can't be written, the code is 3.
- A name, owner, rules file or address that's refused gives 2, and a name that's just a number from 1 to
  45 is always refused.

### Only tested

- Making the variations and measuring the edit distance are tested against slow models. The rest of
  resemblance, the scores and the order of ties are tested too.
- Working out a second spelling is tested against the demo's registers, for every character.
- Splitting a name into words, picking out its key words and putting each `*` in its place are only
  tested. So is telling that a character is unreadable, or that a symbol shows letters.
- Which search comes next is otherwise only tested, including that the plan has every name's variations
  and patterns, and when names share a search.
- That `--client` changes no search, and that `--deep` begins with the same ones and loses nothing, is
  tested by running with and without them.
- The limits on a request's time and size are only tested, and so is when a failing register is waited
  for or left alone. That each request goes on the wire just once is counted at registers that hang up
  and redirect.
- The report's layout and other columns, the percentage under Match, the WARNING, the reasons for
  unchecked variations and the log of searches are only tested.
- Reading the options, the rules file and the addresses is only tested, including that good ones are
  accepted and what else is refused.

The tests also run the whole command against fake registers that cap, stall and fail, and over real
sockets against two of 200,000 marks each.

## Finding your way in the code

[src/main.stet](src/main.stet) has `input` read and check the job, has `screening` do it, and prints the
report. Screening goes through these modules in turn.

1. `spellings`, `variations` and `patterns` say what to look for. They rest on `names`, `styles` and
   `rules`.
2. `survey` spends one register's requests, which `planner` chooses and `register` sends.
3. `coverage` decides what was checked, and `shortlist` ranks the marks, by `resemblance` and `owners`.
4. `report` writes the text.

A module's tests are beside it, and the tests of whole runs are in src/main.tests and src/runs/. The
scripts in test/ run the built command. [NOTES.md](NOTES.md) has the rules that must always hold, and
the finer ones that this page leaves out.
