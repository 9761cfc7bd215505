# Reviews

## 2027-01-08, at b7bf2dc
**No bug found.** Some answers could still hurt a user, and are listed for the owner below.

Tried, with the built program:
- The 24 given cases, and about 29,000 generated elections of both kinds, with up to 15 seats, many ties,
  draws, resignations, withdrawals and absences. A throwaway model, on NOTES.md's reading of the law, gave the
  same councils and successors. The stand-ins were its successors, singly or in turn, and kept rules 2, 4, 12 and 13.
- Odd names and line ends, a byte-order mark, UTF-16, numbers up to 2^63 and beyond, misplaced `absent` and
  `draw` lines, a doubled file, files cut at every byte, a report as input, a link, a pipe and a full disk.
  Nothing panicked.
- 20,000 candidates with all 1,001 members absent, and a tie of nearly 5,000. None took over 7 s.

### For the owner to decide
Each follows the ticket or a line of NOTES.md, so none is counted as a bug. The worst is first. In the inputs,
`;` is a line break. Each begins with `minimum proportional`, and all but the first with
`workforce women 16; workforce men 31`. The minimum is always 1 woman.

1. **Filling the seats in turn can pass someone over when the minimum doesn't need it.**

       workforce women 20; workforce men 70
       list A; votes 36; man Otto; man Rainer; man Udo; man Veit
       list B; votes 19; woman Anna; man Bernd
       list C; votes 17; woman Tanja; man Stefan; woman Ute
       list D; votes 16; man Jan; woman Paula
       absent Anna; absent Tanja; absent Jan; absent Otto; absent Rainer

   Tanja gets Ute, "for the minimum", though Paula stands in for Jan and meets it. The ticket gives Stefan.
   So does the program without `absent Rainer`, which only adds a clash between two men of list A.
   NOTES.md allows this ("someone who was called for the minimum stays"), but its open question 1 counts just
   such a meeting as breaking rule 6. Which holds? And should a clash change the rows that have no part in it?
   59 of the generated meetings passed someone over while they had more than the minimum.

2. **A stand-in can come from a list with a lower quotient than one that has nobody at the meeting.**

       list A; votes 14; woman Tanja; man Stefan
       list B; votes 13; man Otto
       list C; votes 10; man Jan; woman Paula
       list D; votes 8; man Udo
       absent Tanja; absent Otto

   Tanja gets Paula, and Otto gets Udo, as the ticket says. So D has a seat with 8 votes, and A has none with
   14, while Stefan waits. Had the two resigned, Stefan would follow Otto, since 14 / 1 beats 8 / 1. NOTES.md
   says that rule 1 outranks the ticket, but doesn't count this as a clash. Should it?

3. **A meeting can miss the minimum with no warning** (open question 2).

       list A; votes 28; woman Anna; man Otto; man Udo
       list B; votes 17; woman Tanja; man Stefan
       absent Anna; absent Tanja

   Udo and Stefan stand in. No woman is at the meeting, and no row says so.

4. **The report doesn't say when the seats were filled in turn.** In case 1, Rainer's successor is Udo, and a
   few lines below his stand-in is Veit, with no reason given. Nor is the chair told that the order of the
   `absent` lines decided who is invited.

5. **The count stops for a draw that can't change who is invited.**

       majority; ballots 40; woman Paula; votes 30; man Otto; votes 25; man Rainer; votes 20
       man Udo; votes 9; man Veit; votes 9
       absent Otto; absent Rainer

   It asks for `draw stand-in Otto`, though Udo and Veit both stand in either way. `draw reserved` is spared
   in the like case.

6. **A comment after a name hides a double entry.** `woman Anna Roth # chair` on one list and `woman Anna Roth`
   on another are both elected, since the `#` is part of the name. Should such a name be refused?

## 2027-01-08, at 74fcb21
**No bug found.** This second review looked where the one above didn't. It adds five cases for the owner.

Tried, with the built program:
- About 38,000 generated elections of both kinds, with up to 41 seats, 12 lists and each bound of § 9 BetrVG.
  Some 53,000 requests for a draw were filled in and pasted back. None was refused, and no draw, resignation,
  withdrawal or absence changed an earlier stage's text.
- Each of those again, with the lists or individuals shuffled, the votes multiplied by up to 10^9, and the
  `absent` lines moved among the departures. The members, successors, stand-ins and draws stayed the same.
- The reason given for each substitution and succession in those list elections. Where no `draw transfer` was asked
  for, every way of breaking the substitutions' ties gave the same council.
- The order of equal votes in the tables of 1,500 majority elections, with up to 120 seats, and each warning on
  too many votes or ballots at its edge.
- 3,392 letters in either case and with their accents typed apart, and wide and right-to-left names in the tables.
- A slow pipe, a named pipe, closed streams, a folder, odd file names, and 6,000 resignations, which took under 1 s.

### For the owner to decide
None breaks a ticket or seats anyone against the rules as they're written, so none is counted as a bug. The worst
is first, and the numbers go on from above. Each input begins with `minimum proportional`, and all but case 8's
with `workforce women 16; workforce men 31`.

7. **One person can still win two seats by a look-alike that's easily typed.**

       list A; votes 30; woman Anna; man Jan van 't Hof
       list B; votes 17; man Jan van ‚t Hof

   He's elected twice. The second mark is U+201A, the German opening quote, which a word processor can put for
   an apostrophe after a space. It isn't among the ticket's six, though rule 9 speaks of any way of typing one.
   Ștefan and Ştefan (comma or cedilla), and Müller and Mueller, are two people as well. README.md warns of
   look-alikes, but the report doesn't. Should such names match, or get a "Please check"?

8. **A small firm's list election gets no warning.**

       workforce women 6; workforce men 9
       list A; votes 8; man Otto
       list B; votes 6; woman Anna

   It's counted with no "Please check", though README.md and `--help` say that small firms elect individuals by
   majority. A single list does get one. Should this, and up to how many workers?

9. **There's no line for a stand-in who is ill too.**

       list A; votes 30; woman Anna; man Otto; man Udo; man Veit
       list B; votes 17; man Jan
       absent Otto; absent Udo

   Udo would stand in, and his line is refused since he has no seat, as the ticket says. To get Veit, the chair has
   to enter `withdrawn Udo`. Then the report records a withdrawal that never happened, and if that line stays in
   the file, Udo loses the next seat that falls vacant. Should `absent` take someone who is waiting?

10. **"Next in line" hides a tie, and goes by the file's order.**

        list A; votes 26; woman Anna; man Otto
        list B; votes 14; man Jan; man Udo
        list C; votes 7; man Veit

    The table of quotients calls Udo "next in line" with 14 / 2, and leaves out Veit with 7 / 1. With C entered
    above B, it names Veit alone. No seat depends on it, and IF ONE MEMBER RESIGNS NEXT has both, "by a draw".
    Should the table show all who are tied?

11. **Some invisible characters are refused, where NOTES.md says that they don't change a name.** With a
    left-to-right mark (U+200E) before Otto in `resigned Otto`, the answer is "a name can't hold a tab or another
    control character". The line is named, but nothing shows in it. Should the mark be ignored, or the message name it?
