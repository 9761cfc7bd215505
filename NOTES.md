# Notes

## Rules that must always hold
1. A higher quotient always beats a lower one, however alike their decimals look. For a stand-in, it's
   judged when that seat is filled, and an earlier stand-in is never undone.
2. The minimum is met whenever enough eligible candidates exist, after the count, after every resignation
   and at the next meeting. Whoever has resigned or withdrawn by then, or is absent, doesn't count as one.
3. The program never settles a deciding tie itself. It stops, and only a draw among exactly those who are
   tied lets it go on. So in a majority election, the order of the candidates in the file never decides who sits.
4. The count fills every seat, and nobody holds two, even as a stand-in. Nor can one person stand twice
   because an apostrophe or a hyphen was typed as another of those that README.md lists.
5. In a list election, nobody loses a seat unless the minimum needs it, and the weakest winners lose
   theirs first.
6. Unless the minimum needs it, nobody who is waiting is passed over for someone further down the same list,
   or in a majority election for someone with fewer votes. At a meeting, whoever is absent isn't waiting.
7. A resignation changes only that one seat, and a withdrawal changes none. Whoever has resigned or
   withdrawn is never again a member or a stand-in.
8. Whoever is absent is never a stand-in, and the `absent` lines change nothing above their table.
9. If any member is absent, a row says "the minimum can't be met" exactly when the meeting is short of it.
   Nobody stands in "for the minimum" at a meeting that has more than the minimum.

## Other rules
These are the rules that neither SPEC.md nor README.md gives.

### The size and the minimum
- Without a `seats` line, a workforce of fewer than 5 is refused. With one, any size that the candidates
  can fill is accepted, even one that the law doesn't have.
- With fewer eligible candidates than seats, the file is refused, and the committee enters the smaller
  council's size (§ 11 BetrVG).
- Diverse workers count toward the council's size, but the proportional minimum compares only women and
  men (§ 5 WO). A diverse winner can be replaced like anyone else outside the protected gender.
- The proportional rule gives no minimum below 3 seats, or with as many women as men. A fixed minimum
  always applies, and is refused if it's larger than the council.
- A resignation never undoes an earlier substitution, but someone who was replaced for the minimum
  is waiting again, and can be a successor.
- A minimum that can't be met is reported, after the count and after each resignation, even one that
  leaves the seat empty. The count still finishes with exit code 0.

### Ties and draws
- Each stage has its own draw. The order of the substitutions needs none. Of equally weak winners who all
  give way, the one entered later is shown first.
- A draw fits any tie in its stage among the same names for the same number of places. So it still counts
  after the figures are corrected, even if two lists' votes were swapped.
- In a list election, a tie that changes the result of its own stage stops the count, even if the minimum
  would even it out. A man and a woman who tie for the last seat draw, even if she would replace him.
- A `draw seats` among candidates with fewer votes than those tied for the last reserved seats doesn't
  bring on a `draw reserved`.
- A draw that only the other kind of election has is refused before any tie can stop the count.
- A tie over the successor to a member who hasn't resigned is shown, and doesn't stop the count.
- The draws for stand-ins are asked for in the order that the seats are filled. Someone who lost one draw
  can still stand in for another member.
- A `draw stand-in` for someone without a seat is refused, ahead of any tie for a stand-in.

### Departures and absences
- Withdrawing after resigning is a mistake in the file, and so is resigning after withdrawing. A count that
  stops for a draw hasn't yet checked the later resignations and withdrawals.
- The `absent` lines are checked once all departures are through, and before any draw for a stand-in is
  asked for. Of two lines for one person, the later is the mistake.
- A candidate with no votes can be absent too. If only people without a seat are absent, no row speaks of
  the minimum.

### The file
- Names that differ only in the kind or number of spaces, in invisible characters or in how an accent was
  typed are the same name. So are Weiß and Weiss, or Yılmaz and Yilmaz, whose capitals agree.
- Leaving out an apostrophe or a hyphen, or putting a space for it, makes another name. The Greek U+0374,
  U+1FEF and U+1FFD match an apostrophe, since Unicode defines each as one of those that README.md lists.
- Lines end in LF or CR LF. Any other line break within a line is refused, even in a comment. A `#` after
  a name is part of the name.
- A majority election's lines end where a list's would, as at `seats` or `resigned`. Among them, `ballots`
  can come anywhere. Nothing may follow the word `majority` on its line.
- A missing `votes` is reported at the candidate's line, and a missing `ballots`, or having no candidates,
  at the `majority` line. Of `list` and `majority`, the later line is the mistake.

### The report
- In a list election, more votes than workers get a warning and are still counted, since the workforce is
  counted on an earlier day.
- A second list ends the warning on a single list, even if it has no votes.
- Printed quotients are cut off after two places, and not rounded.
- Both tables of quotients end with the highest that won no seat, as "next in line". If several are equal,
  each is "tied for next in line", with lists in the file's order and women before men. A list has no more
  quotients than candidates. A table with a draw ends with those who lost it.
- A majority election's tables run from the most votes down. Equal votes are in the file's order, except
  that each of the two tables of seats puts its own draw's winners first. One with nobody in it still has
  its headings.
- Where the reserved seats can't all be filled, the report says that there's "no other" such candidate with
  votes, or just "no" such candidate if none is filled.
- COUNCIL AFTER THE RESIGNATIONS is printed only if someone resigned.
