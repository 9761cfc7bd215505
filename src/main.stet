// seatcount FILE
//
// Reads an election file, and prints the count.
import cli
import io
import system
import ./count
import ./election { Election, Mistake }
import ./parse
import ./ranking { DrawNeeded, WrongDraw }
import ./report

// Counts the seats of a works council election, and explains each one.
//
// The election file has these lines:
// workforce women|men|diverse NUMBER
// seats NUMBER               optional, in place of the statutory size
// minimum proportional|none  or a fixed one, as in: minimum 2 women
// list NAME                  for each list, followed by:
// votes NUMBER               the list's votes
// woman|man|diverse NAME     each of its candidates, in order
// majority                   in place of lists, to elect individuals, followed by:
// ballots NUMBER             the valid ballot papers
// woman|man|diverse NAME     each candidate, followed by:
// votes NUMBER               that candidate's own votes
// resigned NAME              for each resignation, from the earliest on
// withdrawn NAME             among those, for anyone without a seat who won't serve
// absent NAME                for each member or other candidate who'll miss the next meeting
// draw STAGE                 when the count asks for one, followed by:
// won|lost NAME              each of those who were tied
//
// With any absent line, the report ends with the stand-ins. After all resignations and withdrawals,
// the absent members' seats are filled in turn, as if they had resigned: first those outside the
// protected gender, and then those of it, each group in the order of its lines. With no minimum, or
// one of 0 seats, there's one group. Someone who is absent and has no seat stands in for nobody, at
// this meeting alone. A tie needs "draw stand-in NAME", which goes below that member's absent line.
//
// Small firms, and any with a single list, elect individuals by majority. Here's such a file:
// workforce women 8
// workforce men 7
// minimum proportional
// majority
// ballots 14
// woman Paula Neumann
// votes 9
// man Otto Brandt
// votes 5
//
// There the minimum's seats go to the protected gender's candidates with the most votes, and the
// other seats to those with the most votes, of any gender. Nobody with no votes is eligible.
data Options {
  file: cli.FileOrDash,  // the election file, or - for standard input
}

Options is cli.Cli { file as "FILE" }

table Exit        | code: u8 {
  counted         | 0
  mistake_in_file | 1
  io_failed       | 2
  draw_needed     | 3
}

// Prints the message on standard error, with any control characters escaped.
fn stop(exit: Exit, message: Str) -> u8 {
  io.report(exit.code, "seatcount: {system.unquoted_line(message)}")
}

fn refuse(mistake: Mistake) -> u8 {
  place = if mistake.line is some(line) { "line {line}: " } else { "" }
  stop(:mistake_in_file, "{place}{mistake.message}")
}

fn print_report(text: Str, exit: Exit) -> u8 {
  io.with_stdout(print => print(text)) catch e {
    return stop(:io_failed, "the output is incomplete: {e.text()}")
  }

  exit.code
}

fn count_and_report(election: Election) -> u8 {
  proved require election.is_well_formed()

  var steps = List<count.Step>()
  count.run(election, edit steps) catch e {
    return match e {
      Mistake(mistake) => refuse(mistake)
      WrongDraw(draw) => refuse(report.wrong_draw(draw))
      DrawNeeded(tie) => {
        print_report(report.of(election, steps) + report.draw_request(election, tie), :draw_needed)
      }
    }
  }

  print_report(report.of(election, steps), :counted)
}

fn main() -> u8 {
  options = cli.read<Options>("seatcount") catch e { return cli.report(e) }
  input = io.reader_or_stdin(options.file.path()).read_all() catch e {
    return stop(:io_failed, "{e}")
  }

  entered = parse.read_election(input) catch mistake { return refuse(mistake) }
  count_and_report(entered)
}
