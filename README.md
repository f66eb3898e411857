# tooclose

Screens proposed brand names against two trademark registers. It makes variations of each name from
the studio's sound and spelling rules, spends a few searches on covering as many as it can, and
prints a shortlist for a lawyer, with the variations that it couldn't check.

## Try it

Build it, start the made-up registers (they stop after ten minutes), and screen two names for lamps:

    stet build
    python3 demo/registers.py 8765 & sleep 1
    export NATIONAL_REGISTER_URL=http://127.0.0.1:8765/national
    export INTERNATIONAL_REGISTER_URL=http://127.0.0.1:8765/international
    tmp/main --rules demo/rules.json --class 11 Kwiklite Lumo

The report begins like this, and ends with a log of every search:

    == Kwiklite, in class 11 ==
    Score  Match     Goods    Status   Mark          Register       Number  Classes  Owner
      100  CONFLICT  same     live     Kwik-Lite     national       N-1002  9,11     Brightside Ltd
       92  92%       same     live     QUICKLIGHT    national       N-1001  11       Harbor Lamps
       68  86%       related  pending  Kwiklyte Pro  international  W-77    9        Nordlys AS
       25  exact     other    expired  KWIKLITE      national       N-1003  34       Old Match Co

    Variations checked at both registers: 41 of 41.

A CONFLICT is an exact live match in one of your classes. Case, accents, spaces and punctuation
don't count as differences.

| Option | Default | Meaning |
|-|-|-|
| `--rules FILE` | required | The studio's rules |
| `--class N` | required | A Nice class of the goods, from 1 to 45. Repeat it for more |
| `--changes N` | 2 | The most rule changes in one variation. Each step up multiplies the variations |
| `--national-requests N`, `--international-requests N` | 20 | The most requests to send to that register, for all the names together |
| `--top N` | 20 | How many marks to list for each name. The rest are counted, and a conflict is never cut |

It exits with 0 if every variation was checked, and with 1 if some weren't, whatever marks it found.
2 means a mistake in the options, rules or settings, and 3 that the report couldn't be written.

## The studio's rules

[demo/rules.json](demo/rules.json) is a set to start from. In `sounds` and `spellings`, any spelling
in an `alike` list can stand for any other, anywhere in a name unless `at` is `start` or `end`.
Classes that share a group in `related_classes` are related goods.

## What a register has to offer

`GET URL/marks?prefix=kwi` and `GET URL/marks?substring=lite` search the marks' names, ignoring
case, accents, spaces and punctuation. `total` counts every match, even if `marks` is capped, and
`owner` is optional. A 400 or 422 means that the register won't run that search.

    {"total": 1, "marks": [
      {"number": "N-1002", "name": "Kwik-Lite", "owner": "Brightside Ltd", "status": "live", "classes": [9, 11]}
    ]}

## What's proved, and what's only tested

Proved:
- An answer is full just when it has as many marks as its total, and none twice.
- The unchecked variations are exactly those that, at either register, no full search covered.
- Every mark in a full or capped answer goes to the ranking.
- A name's shortlist has each registration at most once. It has every conflict that was found,
  above everything else.
- A register is sent no more requests than it was allowed, counting those that failed.

Only tested:
- Reducing names to their letters and digits, and deciding which statuses are live. The proof about
  conflicts takes both as given.
- Making the variations and measuring resemblance, each against a slow model.
- Choosing the searches, the scores, and which marks are listed below the conflicts.
- Reading the registers' replies, joining the parts together and printing the report. The whole
  command runs against fake registers that cap, stall and fail, and over real sockets against two
  of 200,000 marks each.

Nothing can check that a register's total is true. It has never been run against a real register,
and [NOTES.md](NOTES.md) lists what it supposes of them.
