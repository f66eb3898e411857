# Notes

## Rules that must always hold
1. A variation or a pattern counts as checked only when, at each register, one search that's bound to
   find every mark that fits it returned in full. An answer with a mark that couldn't be read checks
   nothing.
2. Every variation and pattern that wasn't checked is in the report, and gives exit 1, so silence never
   passes for a clear name.
3. An exact live match in the same kind of goods always ranks first, and is never cut from the
   shortlist, even if it's the client's.
4. Under each name, every close registration in an answer that could be read is listed or counted, just
   once. That holds however many searches found it, and even if its search was capped, a mark beside it
   was malformed or the register failed afterward.
5. A register never gets more requests than the studio allowed, counting those that failed and those
   for patterns.
6. Patterns get only the requests that the variations leave, so `--deep` never loses a checked
   variation or a close mark.
7. `--client` does nothing but take the client's marks off the shortlist and count them. It never takes
   another owner's mark, or one with no owner.
8. At the demo's registers, a name that's spelled just like a live mark in its class never comes out
   clear, in any alphabet or style. So a name in which a register may see no letter always gets the
   WARNING and exit 1.

## Other rules
These are the ones that neither SPEC.md nor README.md gives.

### Input
- A name or a `--client` is refused if it has no letter or digit. It's also refused if it isn't UTF-8 or
  has a U+FFFD, since one of its letters has been lost.
- Leading zeros don't keep a name from looking like a class, so 012 is refused as 12 is. So are "12 14"
  and "12,".
- If an option other than `--rules`, `--class` or `--client` is repeated, its last value counts.
- In comparing the two addresses, a slash just before a query counts as a final one. A host's case or a
  default port makes them different.

### Names and variations
- Ⓡ and Ⓒ are the letters R and C, unlike ® and ©, and ﷼ is the Arabic word that it shows.
- A symbol ends a word, as punctuation does, and common words are read in the same way. So "Co." is the
  word co, and "e-shop" is two words and is refused.
- Characters are counted after case, accents and styles are gone, so ß is two.
- A second spelling leaves out any symbols at the name's end. So Lumo™ has none, but Lumo™ Pro has
  `lumotmpro`. It's only searched for: marks and owners are compared by the first spelling, and `--deep`
  takes its key words and its `*`s from that.
- Changes apply to the name's own letters and symbols, and don't overlap or build on each other. A
  variation with no letter or digit is dropped.
- A rule's symbol is one Unicode character, and matches only itself: & isn't ＆, and ' isn't ’. Each
  one in a name is its own change, so C++ can be cplus or cplusplus.
- A symbol stands for one word, and not for several, so with `["%", "per cent"]` it stands for Percent
  but not for Per Cent.

### Choosing searches
- The names' own spellings are searched first, and a request is kept back for each. One whose search
  failed waits until the others have had their turn. After them, variations with fewer changes weigh
  more.
- With no request to spare, unchecked names that have five letters or digits in a row in common get a
  shared search first, which can cost one name its request. That stops at a register once any search
  that covers several names has been capped, been rejected or failed there. A name's two spellings
  aren't several names, and nor is a name that's given twice.
- After a search fails, that register's next one is a name's whole own spelling, as a prefix, so long
  as one is both unchecked there and not yet tried that way. Of those, the one that the fewest failed
  searches covered goes first. A search that's capped or rejected hasn't failed.
- A search that a register rejects is taken to be too wide, so no wider one is tried. If it was
  really too long, its variations and patterns stay unchecked, with requests to spare.
- Patterns are searched for until no search could check another. All names' patterns weigh the same,
  and a search is chosen by how many it would check and how likely it is to return in full.
- The reason that's printed for an unchecked variation or pattern comes from the searches that would have
  checked it. If they were all passed over because a narrower one was capped, it's "not searched".

### Requests and answers
- A request may take 30 seconds, and its answer 16 MiB. Redirects aren't followed.
- An answer fails as a whole if it isn't JSON in UTF-8, even by one byte in one mark, or if its total
  or its list can't be read. One with a malformed mark is no failure, and isn't tried again, though
  narrower searches may follow.
- A search that fails is tried at most once more. After four failures in a row, or a Retry-After of
  over a minute, that register gets no more requests, even for patterns. A shorter Retry-After is waited
  out, and the next request waits at least a second for each failure in a row. A Retry-After counts on
  any response but a 200 that could be read.

### The shortlist
- Resemblance is an edit distance, in which a change that the rules allow costs a quarter of any
  other. A match among other words loses 10 points. A name of four letters or more that's inside
  the other gets from 65 to 90. A mark gets the best of these and of the floors in README.md.
- The variations that give a mark its floor of 65 are those that `--changes` allows, and one may run
  across the mark's words.
- A variation resembles its name by 75 or more, unless it both drops a word and spells out a symbol. If
  those are single letters and the name has little else, it can fall to 65, as T does for A+ when @ is
  "a" and + is "t".
- A symbol can't stand for the whole of a name in resemblance, or And would be close to every mark.
  A word that it does stand for still counts in the name's length, so with `["$", "dollar"]` Dollar Go
  resembles any two-letter mark by 71 or more.
- Ties in the score go by register, national first, and then by number, as text.
- The same kind of goods means a shared Nice class, and their wording isn't compared.
- A mark that both registers hold is two registrations.
- If a registration differs between two answers, the version that ranks higher is listed, or in a tie
  the one that was found first.
- A symbol that shows letters, such as ㈱, ⒜ or a flag, tells owners apart, though not marks. ™, ℠ and
  other symbols don't.
- A mark whose owner has a U+FFFD is never the client's, since it could be another's.
