# Notes

## Open questions about the spec
SPEC.md is a short brief. Where it's silent, the count follows the Works Constitution Act (BetrVG)
and its election rules (WO), as the programmer knew them. No lawyer has checked these readings.

- **Are the candidates of a list with no votes eligible?** Here they aren't. They get no seat, even
  to meet the minimum or as successors.
- **How do diverse workers count?** Here they count toward the council's size, but the proportional
  minimum compares only women and men (§ 5 WO). A diverse winner can be replaced like anyone else
  outside the protected gender. A fixed minimum can protect any one gender.
- **What if there are fewer candidates than seats?** Here the file is refused, and the committee
  enters the smaller council's size (§ 11 BetrVG).
- **Which list "would get the next seat" when a successor has to come from another list?** Here
  it's the one with the highest votes / (seats that it holds now + 1). An earlier substitution is
  never undone by a resignation.

## Rules that must always hold
1. A higher quotient always beats a lower one, however alike their decimals look.
2. The minimum is met whenever enough eligible candidates exist, after the count and after every
   resignation.
3. The program never settles a deciding tie itself. It stops, and only a draw among exactly those
   who are tied lets it go on.
4. The count fills every seat, and nobody holds two.
5. Nobody loses a seat unless the minimum needs it, and the weakest winners lose theirs first.
6. Nobody is passed over for someone further down the same list, except for the minimum.
7. A resignation changes only that one seat, and whoever resigned never comes back.
