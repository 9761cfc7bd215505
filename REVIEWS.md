# Reviews

## 2027-01-08, at b7bf2dc
**No bug found.** Some answers could still hurt a user, and are listed for the owner below.

Tried, with the built program:
- The 24 given cases, and about 29,000 generated elections of both kinds, with up to 15 seats, many ties,
  draws, resignations, withdrawals and absences. A throwaway model, on NOTES.md's reading of the law, gave the
  same councils and successors. The stand-ins were its successors, singly or in turn, and kept rules 2, 4, 12 and 13.
- Odd names and line ends, a byte-order mark, UTF-16, numbers up to 2^63 and beyond, misplaced `absent` and
  `draw` lines, a doubled file, files cut at every byte, a report as input, a link, a pipe and a full disk.
  Nothing panicked.
- 20,000 candidates with all 1,001 members absent, and a tie of nearly 5,000. None took over 7 s.

### For the owner to decide
Each follows the ticket or a line of NOTES.md, so none is counted as a bug. The worst is first. In the inputs,
`;` is a line break. Each begins with `minimum proportional`, and all but the first with
`workforce women 16; workforce men 31`. The minimum is always 1 woman.

1. **Filling the seats in turn can pass someone over when the minimum doesn't need it.**

       workforce women 20; workforce men 70
       list A; votes 36; man Otto; man Rainer; man Udo; man Veit
       list B; votes 19; woman Anna; man Bernd
       list C; votes 17; woman Tanja; man Stefan; woman Ute
       list D; votes 16; man Jan; woman Paula
       absent Anna; absent Tanja; absent Jan; absent Otto; absent Rainer

   Tanja gets Ute, "for the minimum", though Paula stands in for Jan and meets it. The ticket gives Stefan.
   So does the program without `absent Rainer`, which only adds a clash between two men of list A.
   NOTES.md allows this ("someone who was called for the minimum stays"), but its open question 1 counts just
   such a meeting as breaking rule 6. Which holds? And should a clash change the rows that have no part in it?
   59 of the generated meetings passed someone over while they had more than the minimum.

2. **A stand-in can come from a list with a lower quotient than one that has nobody at the meeting.**

       list A; votes 14; woman Tanja; man Stefan
       list B; votes 13; man Otto
       list C; votes 10; man Jan; woman Paula
       list D; votes 8; man Udo
       absent Tanja; absent Otto

   Tanja gets Paula, and Otto gets Udo, as the ticket says. So D has a seat with 8 votes, and A has none with
   14, while Stefan waits. Had the two resigned, Stefan would follow Otto, since 14 / 1 beats 8 / 1. NOTES.md
   says that rule 1 outranks the ticket, but doesn't count this as a clash. Should it?

3. **A meeting can miss the minimum with no warning** (open question 2).

       list A; votes 28; woman Anna; man Otto; man Udo
       list B; votes 17; woman Tanja; man Stefan
       absent Anna; absent Tanja

   Udo and Stefan stand in. No woman is at the meeting, and no row says so.

4. **The report doesn't say when the seats were filled in turn.** In case 1, Rainer's successor is Udo, and a
   few lines below his stand-in is Veit, with no reason given. Nor is the chair told that the order of the
   `absent` lines decided who is invited.

5. **The count stops for a draw that can't change who is invited.**

       majority; ballots 40; woman Paula; votes 30; man Otto; votes 25; man Rainer; votes 20
       man Udo; votes 9; man Veit; votes 9
       absent Otto; absent Rainer

   It asks for `draw stand-in Otto`, though Udo and Veit both stand in either way. `draw reserved` is spared
   in the like case.

6. **A comment after a name hides a double entry.** `woman Anna Roth # chair` on one list and `woman Anna Roth`
   on another are both elected, since the `#` is part of the name. Should such a name be refused?
