# tooclose

Screens proposed brand names against two trademark registers. It makes variations of each name from
the studio's sound and spelling rules, spends a few searches on covering as many as it can, and
prints a shortlist for a lawyer, with the variations that it couldn't check.

## Try it

Build it, start the made-up registers (they stop after ten minutes), and screen two names for lamps:

    stet build
    python3 demo/registers.py 8765 & sleep 1
    export NATIONAL_REGISTER_URL=http://127.0.0.1:8765/national
    export INTERNATIONAL_REGISTER_URL=http://127.0.0.1:8765/international
    tmp/main --rules demo/rules.json --class 11 Kwiklite Lumo

The report begins like this, and ends with a log of every search:

    == Kwiklite, in class 11 ==
    Score  Match     Goods    Status   Mark          Register       Number  Classes  Owner
      100  CONFLICT  same     live     Kwik-Lite     national       N-1002  9,11     Brightside Ltd
       92  92%       same     live     QUICKLIGHT    national       N-1001  11       Harbor Lamps
       68  86%       related  pending  Kwiklyte Pro  international  W-77    9        Nordlys AS
       25  exact     other    expired  KWIKLITE      national       N-1003  34       Old Match Co

    Variations checked at both registers: 41 of 41.

A CONFLICT is an exact live match in one of your classes. Case, accents, spaces and punctuation
don't count as differences, and nor do styled letters and digits, so H₂O is H2O.

A mark that's found is close if it resembles the name by 65% or more. These always do, though none
of them makes a match exact:

| At least | The mark | For Kwik Lite |
|-|-|-|
| 90% | has the same words, apart from order, repeats and common words, with at least one left | LITE KWIK |
| 70% | has a *key word* of the name as a word: one of three characters or more that isn't common | KWIK PLUMBING |
| 65% | is a variation, or has one of four characters or more inside it | ECOKWIKLYTEZONE |

| Option | Default | Meaning |
|-|-|-|
| `--rules FILE` | required | The studio's rules. A second `--rules` is refused |
| `--class N` | required | A Nice class of the goods, from 1 to 45. Repeat it for more |
| `--client OWNER` | none | Leave out that owner's marks. Repeat it for a client with several companies |
| `--changes N` | 2 | The most rule changes in one variation. Each step up multiplies the variations |
| `--deep` | off | Also look inside marks, word by word, and one letter away |
| `--national-requests N`, `--international-requests N` | 20 | The most requests to send to that register, for all the names together |
| `--top N` | 20 | How many marks to list for each name. The rest are counted, and a conflict is never cut |

A name that's only numbers from 1 to 45, commas and spaces is refused, since `--class 9 12,14` would
otherwise screen "12,14" and leave those classes out. To screen such a name, write `'#12,14'`.

It exits with 0 if every variation, and with `--deep` every pattern, was checked, and with 1 if some
weren't, whatever marks it found. 2 means a mistake in the options, rules or settings, and 3 that the
report couldn't be written.

The two settings are refused if they're the same address, or differ only by a final slash. **Two
different addresses for one register can't be detected,** and would pass for both registers.

## Other alphabets and styles

We can't know whether a register keeps a letter such as œ or ø, so a name that has one gets a second
own spelling, which keeps them all: `cœur` beside `coeur`. It's what the demo's registers make of the
name, so it also has no marks on its letters, and Чайка gets `чаика`. It's one more variation, and is
searched for, checked and reported like the first. The studio's rules aren't applied to it.

**Coeur may still miss CŒUR,** since only a name that has such a letter gets a second spelling. In the
same way, Metro may miss ᴍᴇᴛʀᴏ and 🅼ETRO, at a register that doesn't know those styles.

In names, marks, owners and rules, these count as the letters or digits that they show:

- Circled, squared and small-capital Latin letters, as in Ⓜ, 🅜, 🄼, 🅼, 🆗 and ᴍ.
- Circled digits, as in ① and ❶. A circle, a keycap or another mark that encloses one counts for nothing.
- Mathematical, wide, narrow, raised and lowered forms, and ligatures, as in 𝐊, Ｋ, ｶ, ², ₂ and ﬁ.
- Arabic and Hebrew presentation forms and the Kangxi radicals, which text from a PDF often has.

™, ® and © stay symbols, and so do other signs, such as ⒜, ㋐, ㈱, flags and the CJK radicals that
aren't Kangxi's. A letter that only looks like another, such as Cyrillic о, isn't that letter.

The demo's registers see no letter at all in a name such as 🅼🅴🆃🆁🅾, so no search could find an identical
mark. Such a name does find METRO, but it always has a variation that's "not searched", and the WARNING.

## Looking deeper

Nordika has every variation checked, and no close mark. With `--deep`, it has two:

    tmp/main --rules demo/rules.json --class 11 --deep Nordika

    == Nordika, in class 11 ==
    Score  Match  Goods  Status  Mark         Register  Number  Classes  Owner
       90  90%    same   live    THE NORDIKA  national  N-1006  11       Fjord Lighting
       85  85%    same   live    NORMIKA      national  N-1007  11       Normika AB

    Variations checked at both registers: 14 of 14.
    Patterns checked at both registers: 21 of 21.

It looks for these patterns, in which a `*` stands for any letters and digits, or none. A mark earns
nothing just for fitting one.

1. Each variation, anywhere in a mark: `*nordyka*`.
2. Each key word, anywhere: `*finch*` for Blue Finch.
3. If the name has three characters or more, its spelling with each in turn replaced, from `*ordika`
   to `nordik*`. These catch one letter changed, added or dropped.

**It needs more requests:** here five at each register, in place of one. Each register first gets the
same searches as without `--deep`, and the patterns get only what's left of its allowance, so raise
that for several names. Add `--national-requests 4`, and NORMIKA is missed, the exit code is 1, and the
section ends:

    Patterns checked at both registers: 19 of 21.
    Not checked (national: not searched):
      no*dika nor*ika

A pattern is checked when, at each register, one search that's bound to find every mark that fits it
returned in full. That's a substring within one of its runs of letters, or a prefix of what precedes
its first `*`. A short name's patterns take wide searches, which are often capped. If the log doesn't
say that the searches were stopped, more requests won't help, even for a pattern that's "not searched".

**`--deep` doesn't seek a varied key word, two letters swapped, or a changed letter in a variation.**
So FYNCH LIGHTING can be missed for Blue Finch, and NODRIKA and NORMYKA for Nordika, even when every
pattern is checked.

## Leaving out the client's own marks

A client that extends its brand already owns close marks. `--client` counts those in place of listing
them, with or without `--deep`, and they take up none of `--top`:

    tmp/main --rules demo/rules.json --class 11 --deep --client "Aurora SpA" "Lumora Home"

    == Lumora Home, in class 11 ==
    Score  Match  Goods  Status  Mark        Register  Number  Classes  Owner
       70  70%    same   live    LUMORA PRO  national  N-1009  11       Brightside Ltd
    Left out as the client's own: 2 close marks.

    Variations checked at both registers: 11 of 11.
    Patterns checked at both registers: 23 of 23.

The whole owner has to match, apart from case, accents, styles, spaces and punctuation. So this takes
AURORA S.p.A., but not Aurora SpA Holdings, Ⓑ Aurora SpA or a mark with no owner. The searches, the scores, what's
checked and the exit code are the same as without it.

**A CONFLICT is still listed first, even if it's the client's,** as Aurora's Lumora is if you screen
Lumora. It isn't counted as left out, and takes up none of `--top` either.

**Owners are told apart only by name.** Another company that's also called Aurora SpA has its marks
left out too, and a mark that the client holds under another name is listed until you give that one.

## The studio's rules

[demo/rules.json](demo/rules.json) is a set to start from. In `sounds` and `spellings`, any spelling
in an `alike` list can stand for any other, anywhere in a name unless `at` is `start` or `end`.
Classes that share a group in `related_classes` are related goods.

`common_words`, as in `["the", "and"]`, lists the words that don't tell names apart. They ignore case,
accents and styles, and each entry has to be exactly one word.

A spelling can also be one symbol or punctuation mark, as in `["&", "and"]` or `["$", "s"]`. Wherever
a name has that symbol, the rule's other spellings can stand for it, so Ca$h finds CASH. A symbol is at
the start if no letter or digit comes before it, and at the end if none follows.

**In the other direction, a symbol stands only for a whole word of the name.** Oak and Ember finds
OAK & EMBER, but Panda gains nothing, and Cash has no variation for CA$H. Variations are letters and
digits alone, so that one is `oakember`, and a match that needs such a change isn't exact.

## What a register has to offer

`GET URL/marks?prefix=kwi` and `GET URL/marks?substring=lite` search the marks' names, ignoring
case, accents, styles, spaces and punctuation. `total` counts every match, even if `marks` is capped,
and `owner` is optional. A 400 or 422 means that the register won't run that search.

    {"total": 1, "marks": [
      {"number": "N-1002", "name": "Kwik-Lite", "owner": "Brightside Ltd", "status": "live", "classes": [9, 11]}
    ]}

If a mark is malformed, the others are kept, but the answer counts as capped whatever its total, so
it checks no variation or pattern. The log then says, for example, `capped: 1 of 2, 1 unreadable`.

## What's proved, and what's only tested

The proofs follow a mark from a register's answer to the text that's printed. They're about runs
that finish: nothing proves that the command can't panic or run out of memory.

They all compare names and owners by their letters and digits. Reducing a name to those is only
tested, and a letter that's dropped or changed there can hide even an exact match.

| Proved | Where the proof stops, and tests take over |
|-|-|
| A search counts as returned in full just when its answer was a 200 that could be read, with as many marks as its total, none twice and none malformed. Every well-formed mark in an answer that could be read is kept. | Which URL a search goes to, and which JSON counts as readable or as a well-formed mark. |
| A name's unchecked variations are exactly those that, at either register, no full search covered. Its own spelling is always one of its variations, and so is any second one. None is empty, and a second spelling with no letters is always unchecked. | Making the other variations, which is tested against a slow model. Working out the second spelling, which test/alphabets.py holds against the demo's registers for every character. |
| A name's unchecked patterns are exactly those that, at either register, no full search covered. If one is called checked, every mark that fits it was found, provided that the registers can be trusted (see below). With `--deep`, there's a pattern for each variation, each key word and, in a name of three characters or more, each character. | Picking out the key words, putting the `*` in its place, and that the patterns are in order, each once, with no others. |
| A request goes to the patterns only when no search is planned for the variations. | That every name's variations go into that plan. That a run with `--deep` begins with the same searches and loses nothing is tested by running with and without it. |
| After a search fails, the next one that's planned is an own spelling, whole and as a prefix, if any is unchecked and hasn't been tried that way. | Which of them it is, and when names that are alike share a search. |
| Every mark in a full or capped answer is compared with every name, even if the register failed afterward. None is made up, or put down to the wrong register. | Choosing the searches, and so which marks are found. |
| Each registration that was found and resembles a name by 65% or more is listed under it, counted as not shown or counted as the client's, just once. No other is. A mark's resemblance is at least 90% for the same words, 70% for a key word and 65% for a variation, as above. | Splitting names into words and telling which are common, the rest of measuring resemblance, and that it's the figure printed under Match. The edit distance is tested against a slow model. |
| A mark that was found is marked CONFLICT just when it's an exact match, shares a class and is live, which means any status but the seven dead ones in NOTES.md. Conflicts come first and are never cut or left out. The rest go by score, and are cut just to fit `--top`. | The scores, the order of ties, and which version is listed when a registration that's no conflict changed between answers. |
| A close mark is left out just when its owner has the same letters and digits as a `--client`, and the same symbols that show letters, unless it's a conflict or the owner has an unreadable character. Any other close mark is listed unless `--top` is full, and the client's marks take up none of that. `--client` changes no score, order or choice between a registration's versions. | Telling that a character is unreadable, or that a symbol shows letters. That `--client` changes no search, and so no gap or exit code, is tested by running with and without it. |
| Each name on the command line has a section, made from both registers' answers. It has a row for each listed mark, with its name, status, register and number, the counts of those not shown and left out, and each unchecked variation and pattern. | The proof has the table's cells, and not how they're laid out. The other columns, that a count of 0 gets no line, the WARNING, the reasons printed for gaps and the search log are only tested. |
| That report is all that goes to standard output, and the exit code is 0 if it has no unchecked variation or pattern, and 1 if it has. If it can't be written, the code is 3. A name, owner, rules file or address that's refused gives 2, and a name that's just a number from 1 to 45 is always refused. | Reading the options, the rules file and the registers' addresses, that good ones are accepted, and what else is refused, such as a list of classes, a second `--rules` or one address for both. |
| A register is sent no more requests than its own option allows, counting those that failed. None is retried by the HTTP client, follows a redirect or leaves its connection open. | That the client then puts each request on the wire just once. test/allowance.py counts them at registers that hang up and redirect. |
| When a register turns a search down, its Retry-After header is read. | How long a wait it comes to, and then waiting or leaving the register alone. |

Also only tested: the limits on a request's time and size, and when a failing register is waited for
or left alone. The whole command runs against fake registers that cap, stall and fail, and over real
sockets against two of 200,000 marks each.

Checked at run time: the options, the names, the rules file and each answer are refused if they're
malformed.

**The registers are taken on trust.** Nothing checks that a register's total is true, or that it reduces
a name to one of the two spellings that this command does. If it falls short in either, a name can be
called checked when it wasn't. That could happen at a register that keeps œ but not ø, or whose Unicode
tables are too old to know one of the name's letters.

The command has never been run against a real register. One with another protocol needs a gateway, or
its own version of src/register.stet. [NOTES.md](NOTES.md) has the finer rules, and
[REVIEWS.md](REVIEWS.md) the known gaps.
