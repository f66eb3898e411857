# Notes

## Open questions
- **Which two registers, and what do they speak?** The spec names neither. The program calls them
  national and international, and gives both one small protocol, with no sign-in. A real register
  needs its own version of src/register.stet, or a gateway in front of it.
- **Do the registers ignore case, accents, spaces and punctuation when they search?** The program
  supposes so. If one doesn't, a search for `sunr` misses SUN RISE, and `sunrise` is still called
  checked.
- **What is "the same kind of goods"?** Here it's a shared Nice class. The wording of the goods
  isn't compared.
- **Is a mark that both registers hold one registration or two?** Here it's two, since nothing says
  that their numbers are related.

## Rules that must always hold
1. A variation counts as checked only when a search that covers it returned in full, and it has to
   be so at both registers.
2. Every variation that wasn't checked is in the report, so silence never passes for a clear name.
3. An exact live match in the same kind of goods always ranks first, and is never cut from the
   shortlist.
4. The same registration appears once for each candidate name, however many searches found it.
5. A register never gets more requests than the studio allowed, counting those that failed.
6. A close mark that a register sent is never lost, even if its search was capped or the register
   failed afterward.
