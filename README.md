# Works Council Seat Count

This program is for the committee that runs a German works council's election. It counts the seats, and
prints a report that says why each member won. It also names the successor when a member resigns, and the
stand-ins when members miss a meeting.

**Check how the law was read before you rely on a count.** The program follows the Works Constitution Act
(BetrVG) and its election rules (WO) as the programmer knew them, and no lawyer has checked that reading.
This page gives the main rules, and [NOTES.md](NOTES.md) gives the rest.

## A first count
Write the workforce, the votes and the candidates in a text file. This one is examples/workshop.txt:

```text
workforce women 16
workforce men 31
minimum proportional

list Workshop
  votes 30
  man Otto Brandt
  man Rainer Busch
  woman Paula Neumann

list Sales
  votes 14
  man Stefan Haas
  woman Tanja Keller
```

From the project's folder, build the program once with `stet build`, and then give it the file:

```sh
tmp/main examples/workshop.txt
```

It prints this report:

```text
WORKS COUNCIL SEAT COUNT

Workforce: 47 (women 16, men 31)

List      Votes  Candidates
Workshop     30           3
Sales        14           2

The council has 3 seats, for this workforce (§ 9 BetrVG).

MINIMUM

Seat  Gender  Division  Quotient
   1  men       31 / 1     31.00
   2  women     16 / 1     16.00
   3  men       31 / 2     15.50
   -  men       31 / 3     10.33  next in line

The minimum for women is 1 seat, by the workforce (§ 5 WO).

SEATS BY HIGHEST QUOTIENTS

Seat  List and candidate               Division  Quotient
   1  Workshop: Otto Brandt (man)        30 / 1     30.00
   2  Workshop: Rainer Busch (man)       30 / 2     15.00
   3  Sales: Stefan Haas (man)           14 / 1     14.00
   -  Workshop: Paula Neumann (woman)    30 / 3     10.00  next in line

MEETING THE MINIMUM

The minimum for women is 1 seat, and the quotients gave them 0.
The other winners, from the weakest up:

  Stefan Haas   14 / 1 = 14.00  gives up the seat
  Rainer Busch  30 / 2 = 15.00  keeps the seat

Tanja Keller replaces Stefan Haas.
  Tanja Keller is the first woman waiting on Sales, at position 2.

ELECTED COUNCIL

Member                List      Position  Why
Otto Brandt (man)     Workshop         1  won seat 1 with 30 / 1 = 30.00
Rainer Busch (man)    Workshop         2  won seat 2 with 30 / 2 = 15.00
Tanja Keller (woman)  Sales            2  replaces Stefan Haas for the minimum

IF ONE MEMBER RESIGNS NEXT

Member        Successor
Otto Brandt   Paula Neumann (Workshop)
Rainer Busch  Paula Neumann (Workshop)
Tanja Keller  Paula Neumann (Workshop)  for the minimum
```

Three men have the highest quotients here. But the women are owed one seat, so Tanja Keller replaces
Stefan Haas, who is the weakest winner. The folder examples/ has more elections to try.

## The words that this page uses
- A *quotient* is a list's votes divided by 1, 2, 3 and so on. Its first quotient belongs to its first
  candidate, and its second to its second. Its *next quotient* is its votes divided by one more than the
  seats that it holds.
- The *minimum* is the number of seats that one gender is guaranteed, and that gender is the *protected
  gender*. By law it's the one that's in the minority in the workforce.
- A candidate is *eligible* if their list has votes, or in a majority election if they have votes themselves.
  Anyone else gets no seat, even for the minimum or as a successor.
- A candidate is *waiting* if they're eligible, have no seat, and have neither resigned nor withdrawn.

## The election file
The file is UTF-8 text. Indents and blank lines don't matter, and a line that begins with `#` is a comment.
Give `-` as the file to read standard input.

| Line | Meaning |
|-|-|
| `workforce women N`, `workforce men N` | Both lines are required. You can add `workforce diverse N`. |
| `seats N` | This sets the council's size. Without it, the size follows from the workforce (§ 9 BetrVG). |
| `minimum proportional` | The smaller of women and men gets its share of the seats by highest quotients (§ 5 WO). |
| `minimum 2 women`, `minimum none` | These give a fixed minimum for `women`, `men` or `diverse`, or no minimum. One `minimum` line is required. |
| `list NAME` | This begins a list. Below it go `votes N`, and its candidates in order. |
| `majority` | This begins a [majority election](#a-majority-election), in place of lists. Below it go `ballots N`, and the candidates, each followed by `votes N`. |
| `woman NAME`, `man NAME`, `diverse NAME` | Each enters a candidate. No two can have the same name, so add something like a department to tell namesakes apart. |
| `resigned NAME` | This member has [resigned](#resignations-and-withdrawals). Put these lines below the candidates, from the earliest on. |
| `withdrawn NAME` | This candidate has no seat, and has left or won't serve. Put these lines among the `resigned` lines, in the order that things happened. |
| `absent NAME` | This member will miss the next meeting and needs a [stand-in](#stand-ins), or this other candidate can't be one. Put these lines below the candidates. |
| `draw STAGE` | This gives the result of a [draw](#draws) that the count has asked for. Below it go `won NAME` and `lost NAME`. |

Check **the council's size** before you count, since the program won't point this out. It follows from the
whole workforce, as if everyone were regular and entitled to vote. That can make it too large (§ 9 BetrVG).
Give any other size in a `seats` line.

Names match whatever their case and spacing, and whichever of these apostrophes (' ` ´ ʹ ʼ ‘ ’ ‚ ‛ ′ ＇) or
hyphens (- ‐ ‑ ‒ – — ― −) was typed. The report spells each as on the candidate's or list's own line.
**Only the listed apostrophes and hyphens match.** Other look-alikes, such as Cyrillic А and Latin A, stay
different, so someone who is entered with each would count as two people.

A name with a mark of text direction, such as the invisible U+200E, is refused for holding a control character.
Type that name again, and don't paste it.

## A list election
The count follows § 15 WO:
1. The seats go to the highest quotients, which is d'Hondt's method.
2. While the protected gender is short of its minimum and has anyone waiting, the weakest of the other
   winners is replaced. That seat goes to the first person of the protected gender who is waiting on the same
   list, or else to the list with the highest unused quotient that has such a person.

A single list is counted like several, in its order, but gets a warning. The law then has individuals
elected by majority (§ 14 (2) BetrVG).

## A majority election
Small firms, and any firm with a single list, elect individuals by majority (§ 14 (2) BetrVG). In place of
lists, the file has a `majority` line, the number of valid ballot papers, and each candidate's own votes:

    workforce women 16
    workforce men 31
    minimum proportional

    majority
    ballots 40
    man Otto Brandt
      votes 31
    man Rainer Busch
      votes 25
    man Stefan Haas
      votes 20
    woman Paula Neumann
      votes 12

The size and the minimum are worked out as for lists. The count follows § 22 WO:
1. The minimum's seats are reserved for the protected gender's candidates with the most votes. If there
   are too few, the report says so, and the leftover seats are open to all.
2. The other seats go to the remaining candidates with the most votes, of any gender.

So Paula Neumann, Otto Brandt and Rainer Busch are elected here. For a whole report, see
examples/majority.txt and examples/majority.out.

A candidate with more votes than there are ballots is a mistake in the file. More ballots than workers, or
more votes in all than ballots times seats, get a warning and are still counted.

## Resignations and withdrawals
When a member resigns, add a `resigned` line and count again. In a list election, the successor is the first
person who is waiting on the member's list, or else on the list with the highest next quotient. In a majority
election, it's whoever is waiting with the most votes. In both, only the protected gender is considered if the
council would otherwise fall short of the minimum and any such person is waiting (§ 25 (2) BetrVG).

When a candidate without a seat leaves or won't serve, add a `withdrawn` line. From that line on, they can't
become a successor, even for the minimum, and take no part in a tie. No seat changes: the election and all
earlier successions stand, and everyone keeps their position. If someone declines a particular seat, enter
them above that resignation, as examples/declined.txt does:

    withdrawn Tanja Keller
    resigned Paula Neumann

Anyone without a seat can withdraw, once, even if they or their list had no votes. A member has to resign instead.

## Draws
When a tie decides something, the count prints how far it got, and the lines to add to the file.
The committee draws lots, marks each name `won` or `lost`, and counts again. For examples/tie.txt:

    draw seats
      lost Workshop
      won Sales

In a list election, a draw can be needed for the `minimum`, the last `seats`, who stays in a `replacement`,
the list that gets a `transfer`, a `successor` or a `stand-in`. One that doesn't fit the tie, or has no tie,
is refused.

In a majority election, it can be for the `minimum`, the last `reserved` seats, the last of the other
`seats`, a `successor` or a `stand-in`. All but the first name candidates. Whoever loses `draw reserved` still
competes for the other seats. That draw isn't needed if all who are tied would be elected anyway, with no other
draw that they'd be part of, and then those entered first are shown in the reserved seats. A tie for a
successor or a stand-in is drawn afresh, whatever an earlier draw said.

## Stand-ins
When members are ill or on holiday, stand-ins hold their seats for that meeting (§ 25 (1) BetrVG). Enter
each member who'll miss it, and anyone without a seat who can't come either. That works in both kinds of
election. With these lines below examples/plant.txt:

    absent Jan Vogel
    absent Bernd Koch
    absent Dieter Braun

the report is the same as without them, and then ends with:

    STAND-INS FOR THE NEXT MEETING

    Absent        Stand-in
    Jan Vogel     Kim Berger (Office)
    Bernd Koch    Emil Schäfer (Production)
    Dieter Braun  none needed                has no seat

The lines refer to the council after all resignations and withdrawals, wherever they stand among those.
Naming someone who has resigned or withdrawn, someone unknown, or anyone twice is a mistake.

**Someone without a seat** is left out for this meeting alone, wherever their line stands. They stand in for
nobody, even for the minimum, and take no part in a stand-in's tie. So Dieter Braun is still Bernd Koch's
successor. Don't enter such a person as `withdrawn`, which would cost them any seat that falls vacant later.

**The seats are filled in turn,** as if the absent members had resigned: first those outside the protected
gender, and then those of it, each group in the order of its lines. With no minimum, or one of 0 seats,
there's one group. So the order of the lines can decide who is invited, and a stand-in needn't be the
successor in IF ONE MEMBER RESIGNS NEXT. The rows stay in the order of the lines. Each has the note that such
a resignation would have, and "nobody" if there's no one left. If any member is absent, a row says "the minimum
can't be met" exactly when the meeting is short of it.

A quotient is judged when its seat is filled, and an earlier stand-in is never undone. So a list can provide
a stand-in while one with more votes ends up with nobody at the meeting.

A tie stops the count for `draw stand-in NAME`, which goes below that member's `absent` line. Like a
successor's draw, it names lists, or in a majority election candidates. The row then says ", by draw".

## Exit codes
The exit code is 0 for a finished count, 1 for a mistake in the file, 2 for a wrong command line or
a failure to read or write, and 3 when a draw is needed. A closed pipe, as after `| head`, gives 141.

## What's proved, and what's tested
A rule is *proved* if the compiler has shown that it holds for every possible election. It's *tested* if it
has only been tried on many examples.

It's proved that the seats go to the highest quotients or the most votes, except where the minimum calls for
someone else, and that the minimum is met whenever enough eligible candidates are left. It's also proved that
successors and stand-ins are chosen as this page says, and that nobody who has resigned or withdrawn comes back.

Reading your file, working out the council's size and wording the report are only tested. So is the fact that
a valid election gets counted to the end. Before you announce a result, compare the names, the figures and the
size in the report with your own records.

### What's proved, in detail
The proofs cover the count itself (src/account.stet), including the stages before a draw stops it. They say
nothing of a run that crashes. Below, each candidate in a majority election counts as a list of one.
- **The people.** No two lists and no two candidates have the same name, character for character. Each
  council is chosen from exactly the candidates of the lists with votes, each once, with the gender,
  list, votes and position that were read.
- **The quotients.** They're compared exactly. Before a list election's substitutions, nobody without a
  seat has a higher quotient than a member. Either kind of count fills exactly the council's seats.
- **The minimum.** It's the one that the rule asks for. A proportional one shares the seats between women and
  men by highest quotients. After the count and after each resignation, the protected gender has its minimum,
  or else none of its candidates is waiting.
- **The substitutions.** In a list election, the protected gender gains no more seats than the minimum takes, and
  those who lose theirs are the weakest of the other winners. If a list still has someone of that gender
  waiting, it has lost no seat, and no list has gained one by a quotient below that list's next.
- **The order of a list.** In the elected council, nobody is passed over for someone further down their list,
  unless that person is of the protected gender and they aren't. Before the substitutions, nobody is passed over.
- **Resignations.** Each is applied in turn, changes only that seat, and is final. The successor is the
  first who is waiting on the member's list, or else on a list with the highest next quotient. Only the
  protected gender is considered if it would otherwise fall short and has anyone waiting. The seat stays empty
  only if nobody is waiting.
- **Withdrawals.** Each is applied in its turn among the resignations, and changes nobody's seat. That person
  is never again a member or a successor, nor shown as a possible one. Nobody is struck off unless the file
  says that they resigned or withdrew.
- **If one member resigns next.** Each member's row has exactly those who could succeed them. The
  resignation would seat that person, or of several the one whose list wins the draw.
- **Stand-ins.** Each `absent` line has a row, in the order of the lines. None names someone who has left, or
  anyone twice. The members' rows have those who'd succeed if they resigned in the turns given above, with the
  other absent candidates left out. Each stand-in was waiting and isn't absent, and nobody stands in twice.
- **The minimum at a meeting.** The meeting has it, or else everyone of the protected gender who was waiting
  stands in or is absent. Nobody is marked as standing in for the minimum at a meeting that has more than it. If any
  member is absent, a row is marked as unable to meet it exactly when the meeting is short. Putting those marks
  into words is only tested.
- **Ties.** Of two who both qualify with equal quotients, one only loses to the other by that stage's draw. That's
  proved for the size of the minimum, a successor and a stand-in. In a list election, it's also proved for the
  last seats, for who gives way, and for which list gains a seat.
- **A majority election.** After the count and after each resignation or withdrawal, nobody holds a seat
  while someone with more votes is waiting, unless the minimum needs them. That means that they're of the
  protected gender, the other isn't, and that gender has no seat beyond its minimum. Nor is anyone elected
  over someone with equal votes, unless the minimum needs them or they won a draw, either against that person
  or for a reserved seat that wasn't open to that person. A successor has the most votes of those considered.

### What's only tested
These things have tests, but no proof:
- Reading the file, including that a name is recognized when it's typed another way. So it's only tested
  that nobody can stand twice by another of the listed apostrophes or hyphens.
- The council's size, where it follows from the workforce.
- That a majority election's candidates, entered in another order, give the same members and the same draws.
- Who is shown in a majority election's reserved seats, the order of its tables, and the warnings.
- That anyone without a seat can withdraw, and that nobody can after withdrawing or resigning.
- That the `absent` lines change nothing above their table.
- That a valid election is counted to the end, that the count stops for no tie but a deciding one, and
  that a draw has to name exactly those who are tied. A program that refused every election would meet
  the rules above.
- The exit codes, and that a count which stops for a draw says so.
- The report's text, and the details that only explain a result: who is said to replace whom, the table
  of the weakest winners, who is next in line, the notes on the minimum, and what is said of a quotient and its rival.
- That nothing crashes. Some indexes and sums are checked at run time, and would stop the program.

The main test compares generated elections with a separate model of the statute, for every result of
every draw. They have up to 5 lists and 9 seats, or up to 8 individuals, each kind of minimum, either source
of the size, diverse workers, resignations by any member, withdrawals by anyone else, and absences with or without
a seat. A second reader (src/audit.tests) checks every line of each report against the election, including a
request for a draw, and answers that don't fit the request have to be refused. Different quotients only print
alike in larger councils, so the note on them is tested on elections that are built for it, at each stage.
