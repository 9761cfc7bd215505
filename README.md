# Works Council Seat Count

Counts a German works council's list election, and says why each member won. It awards the seats by
highest quotients (d'Hondt), replaces the weakest winners until the minority gender has its minimum,
and names the successor for any resignation.

    stet build                      # writes tmp/main
    tmp/main examples/plant.txt     # prints the report in examples/plant.out
    tmp/main examples/tie.txt       # stops for a draw

## The election file
It's UTF-8 text. Indents and blank lines don't matter, and a line that begins with `#` is a comment.
Give `-` as the file to read standard input.

    workforce women 16
    workforce men 31
    minimum proportional

    list Workshop
      votes 30
      man Otto Brandt
      man Rainer Busch
      woman Paula Neumann

    list Sales
      votes 14
      man Stefan Haas
      woman Tanja Keller

    resigned Otto Brandt

| Line | Meaning |
|-|-|
| `workforce women N`, `workforce men N` | Both are required. `workforce diverse N` is optional. |
| `seats N` | Optional. Without it, the size follows from the workforce (§ 9 BetrVG). |
| `minimum proportional` | The smaller of women and men gets its share of the seats by highest quotients (§ 5 WO). |
| `minimum 2 women`, `minimum none` | A fixed minimum for `women`, `men` or `diverse`, or no minimum. One `minimum` line is required. |
| `list NAME` | Begins a list. Below it go `votes N`, and its candidates in order. |
| `woman NAME`, `man NAME`, `diverse NAME` | A candidate. No two can have the same name. |
| `resigned NAME` | A member who has resigned. Put these below the lists, from the earliest on. |

## Draws
When a tie decides something, the count prints how far it got, and the lines to add to the file.
The committee draws lots, marks each name `won` or `lost`, and counts again. For examples/tie.txt:

    draw seats
      lost Workshop
      won Sales

A draw can be needed for the `minimum`, the last `seats`, who stays in a `replacement`, the list that
gets a `transfer`, or a `successor`. One that doesn't fit the tie, or has no tie, is refused.

The exit code is 0 for a finished count, 1 for a mistake in the file, 2 for a wrong command line or
a failure to read or write, and 3 when a draw is needed.

## What's proved, and what's tested
These are proved for every count that finishes:
- Quotients are compared exactly. Before the substitutions, nobody without a seat has a higher
  quotient than a member.
- The count fills exactly the council's seats.
- The protected gender has its minimum, or else none of its candidates is left waiting. That holds
  after the count and after each resignation.
- It gains no more seats by substitution than the minimum takes, and those who are chosen to give way
  are the weakest of the other winners.
- Where the ranking divides winners from losers, nobody loses to an equal quotient unless the draw
  says that they lost and the other won.
- A resignation unseats nobody else, brings back nobody who resigned, and leaves the seat empty only
  if nobody is waiting.

The rest is only tested: reading the file, finding the eligible candidates, the council's size, the
number that the minimum comes to, which candidate and which list step in, that each stage gets its own
draw and stops for exactly the deciding ties, that a count doesn't crash, and the report. The main test
compares generated elections with a separate model of the statute, for every result of every draw.

NOTES.md says how the law was read where the brief is silent. Check that before relying on a count.
