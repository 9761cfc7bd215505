# Notes

## Open questions about the spec
None.

## Rules that must always hold
1. A higher quotient always beats a lower one, however alike their decimals look. For a stand-in, it's
   judged when that seat is filled, and an earlier stand-in is never undone.
2. The minimum is met whenever enough eligible candidates exist, after the count, after every resignation
   and at the next meeting. Whoever has resigned or withdrawn by then, or is absent, doesn't count as one.
3. The program never settles a deciding tie itself. It stops, and only a draw among exactly those
   who are tied lets it go on.
4. The count fills every seat, and nobody holds two, even as a stand-in.
5. In a list election, nobody loses a seat unless the minimum needs it, and the weakest winners lose
   theirs first.
6. Nobody who is waiting is passed over for someone further down the same list, except for the minimum.
   At a meeting, whoever is absent isn't waiting.
7. A resignation changes only that one seat, and whoever resigned never comes back.
8. Whoever has withdrawn never takes a seat afterwards, and a withdrawal changes nobody's seat.
9. One person can't stand twice because an apostrophe or a hyphen was typed as another of those listed below.
10. In a majority election, nobody holds a seat while someone with more votes is waiting, unless the
    minimum needs them.
11. In a majority election, the order of the candidates in the file never decides who sits. Only votes,
    the minimum and the committee's draws do.
12. Everything above STAND-INS FOR THE NEXT MEETING reads the same with and without the `absent` lines.
13. Whoever has resigned or withdrawn, or is absent, is never a stand-in.
14. If any member is absent, a row says "the minimum can't be met" exactly when the meeting is short of it.
15. Nobody stands in "for the minimum" at a meeting that has more than the minimum.

## Other rules
SPEC.md is a short brief. Where it's silent, the count follows the Works Constitution Act (BetrVG)
and its election rules (WO), as the programmer knew them. No lawyer has checked these readings.

- The candidates of a list with no votes aren't eligible, nor is a candidate with no votes in a majority
  election. They get no seat, even to meet the minimum or as successors.
- A single list is counted like several, in its order, with a warning that the law calls for a majority
  election. A second list, even one with no votes, ends the warning.
- Diverse workers count toward the council's size, but the proportional minimum compares only women and
  men (§ 5 WO). A diverse winner can be replaced like anyone else outside the protected gender. A fixed
  minimum can protect any one gender.
- The proportional rule gives no minimum below 3 seats, or with as many women as men. A fixed minimum
  always applies, and is refused if it's larger than the council.
- Without a `seats` line, the whole workforce is taken to be regular and entitled to vote, and one of fewer
  than 5 is refused. With one, any size that the candidates can fill is accepted, even one that the law
  doesn't have.
- With fewer eligible candidates than seats, the file is refused, and the committee enters the smaller
  council's size (§ 11 BetrVG).
- A replaced winner's seat goes to the first person of the protected gender waiting on the same list,
  or else to the list with the highest unused quotient that has one (§ 15 (5) WO).
- A minimum that can't be met is reported, after the count and after each resignation, even one that
  leaves the seat empty. The count still finishes with exit code 0.
- Each stage has its own draw. The order of the substitutions needs none. Of equally weak winners who all
  give way, the one entered later is shown first.
- A draw fits any tie in its stage among the same names for the same number of places. So it still counts
  after the figures are corrected, even if two lists' votes were swapped.
- In a list election, a tie that changes the result of its own stage stops the count, even if the minimum
  would even it out. A man and a woman who tie for the last seat draw, even if she would replace him.
- In a list election, a successor is the first person waiting on the member's list, who may be someone
  who was replaced for the minimum. Only the protected gender is considered if the council would otherwise
  fall short and any such person is waiting (§ 25 (2) BetrVG).
- A successor who has to come from another list comes from the one with the highest
  votes / (seats that it holds now + 1). An earlier substitution is never undone by a resignation.
- A withdrawal by a member, or by someone who has already withdrawn or resigned, is a mistake in the file.
  So is resigning after withdrawing. A count that stops for a draw hasn't yet checked the later lines for these.
- COUNCIL AFTER THE RESIGNATIONS is printed only if someone resigned.
- A tie over the successor to a member who hasn't resigned is shown, and doesn't stop the count.
- Names that differ only in case, in the kind or number of spaces, in invisible characters or in how an
  accent was typed are the same name. So are Weiß and Weiss, or Yılmaz and Yilmaz, whose capitals agree.
  Marks of text direction are invisible too, but are refused.
- In names, U+0027, U+0060, U+00B4, U+02B9, U+02BC, U+2018 to U+201B, U+2032 and U+FF07 are one apostrophe,
  and U+002D, U+2010 to U+2015 and U+2212 are one hyphen. Leaving one out, or putting a space for it, makes
  another name. The Greek U+0374, U+1FEF and U+1FFD count too, since Unicode defines each as one of those listed.
- Lines end in LF or CR LF. Any other line break within a line is refused, even in a comment. A `#` after
  a name is part of the name.
- More votes than workers get a warning and are still counted, since the workforce is counted on an
  earlier day.
- Both tables of quotients end with the highest that won no seat, as "next in line". If several are equal, each is
  "tied for next in line", with lists in the file's order and women before men. A list has no more quotients than
  candidates. A table with a draw ends with those who lost it.
- Printed quotients are cut off after two places, and not rounded.
- A majority election's lines end where a list's would, as at `seats` or `resigned`. Among them, `ballots`
  can come anywhere. Nothing may follow the word `majority` on its line.
- A missing `votes` is reported at the candidate's line, and a missing `ballots`, or having no candidates,
  at the `majority` line. Of `list` and `majority`, the later line is the mistake.
- A tie for the last reserved seats needs no draw if all who are tied would be elected anyway, with no other
  draw that they'd be part of. So a `draw seats` among candidates with fewer votes doesn't bring on a
  `draw reserved`. The owner has settled this.
- Where the reserved seats can't all be filled, the report says that there's "no other" such candidate with
  votes, or just "no" such candidate if none is filled.
- A draw that only the other kind of election has is refused before any tie can stop the count.
- A majority election's tables run from the most votes down. Equal votes are in the file's order, except
  that each of the two tables of seats puts its own draw's winners first. One with nobody in it still has
  its headings.
- The draws for stand-ins are asked for in the turns that README.md gives. Someone who lost one draw can still stand
  in for another member.
- A candidate with no votes can be absent too. If only people without a seat are absent, no row speaks of the
  minimum. A `draw stand-in` for someone without a seat is refused, ahead of any tie for a stand-in.
- The `absent` lines are checked once all departures are through, and before any draw for a stand-in is asked for.
  Of two lines for one person, the later is the mistake.
