# Notes

## Open questions
- **Is a mark with a byte that isn't UTF-8 just a malformed mark?** Here its whole answer isn't JSON,
  so it fails, and the good marks beside it aren't listed. The gaps are reported. The alternative is
  to repair the bytes, and count that mark as unreadable.

## Rules that must always hold
1. A variation counts as checked only when a search that covers it returned in full, and it has to
   be so at both registers. An answer with a mark that couldn't be read never checks a variation.
2. Every variation that wasn't checked is in the report, so silence never passes for a clear name.
3. An exact live match in the same kind of goods always ranks first, and is never cut from the
   shortlist.
4. The same registration appears once for each candidate name, however many searches found it.
5. A register never gets more requests than the studio allowed, counting those that failed.
6. A close mark in an answer that could be read is never lost, even if its search was capped, a
   mark beside it was malformed or the register failed afterward. It's listed, or counted among
   those that `--top` cut.

## Other rules
- A name is refused if it isn't UTF-8 or has a U+FFFD, since one of its letters has been lost.
- Leading zeros don't keep a name from looking like a class, so 012 is refused as 12 is.
- In comparing the two addresses, a slash just before a query counts as a final one. Nothing else is
  overlooked, not even a host's case or a default port.
- Changes apply to the name's own letters and symbols, and don't overlap or build on each other. A
  variation with no letter or digit is dropped.
- A rule's symbol is one Unicode character, and matches only itself: & isn't ＆, and ' isn't ’. Each
  one in a name is its own change, so C++ can be cplus or cplusplus.
- Spaces, symbols and punctuation all end a word. A symbol stands for one word, and not for several,
  so with `["%", "per cent"]` it stands for Percent but not for Per Cent.
- The names' own spellings are searched first, and a request is kept back for each. One whose search
  failed waits until the others have had their turn. After them, variations with fewer changes weigh
  more.
- Every mark that's found is compared with every name, whichever name it was searched for.
- Resemblance is an edit distance, in which a change that the rules allow costs a quarter of any
  other. A match among other words loses 10 points. A name of four letters or more that's inside
  the other scores from 65 to 90. A mark under 65 isn't close, and is left off.
- A symbol can't stand for the whole of a name in resemblance, or And would be close to every mark.
  A word that it does stand for still counts in the name's length, so with `["$", "dollar"]` Dollar Go
  resembles any two-letter mark by 71 or more.
- A variation scores 75 or more, unless it both drops a word and spells out a symbol. If those are
  single letters and the name has little else, it can fall under 65, as T does for A+ when @ is "a"
  and + is "t".
- The score is the resemblance, times 80% for related goods or a mark with no classes, 50% for
  other goods, and 50% again for a dead mark. Ties go by register, national first, and then by
  number, as text.
- A mark is dead if its status is dead, expired, abandoned, cancelled, canceled, withdrawn or
  refused. Any other status counts as live, including pending.
- The same kind of goods means a shared Nice class, and their wording isn't compared. So an exact
  live match with no classes is no conflict, and `--top` can cut it.
- A mark that both registers hold is two registrations.
- If a registration differs between two answers, the version that ranks higher is listed.
- A request may take 30 seconds, and its answer 16 MiB. Redirects aren't followed.
- An answer fails as a whole if it isn't JSON in UTF-8, or its total or its list can't be read. One
  with a malformed mark is no failure, and isn't tried again, though narrower searches may follow.
- A search that a register rejects is taken to be too wide, so no wider one is tried. If it was
  really too long, its variations stay unchecked, with requests to spare.
- A search that fails is tried at most once more. After four failures in a row, or a Retry-After of
  over a minute, that register gets no more requests. A shorter Retry-After is waited out, and the
  next request waits at least a second for each failure in a row. A Retry-After counts on any
  response but a 200 that could be read.
