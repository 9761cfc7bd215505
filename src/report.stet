// Words the count for the committee.
import unicode
import ./election { Election }

pub fn figures(election: Election) -> Text {
  workforce = election.workforce
  var text = "WORKS COUNCIL SEAT COUNT\n\n"
  text.add("Workforce: {workforce.total()} (women {workforce.women}, men {workforce.men}")
  text.add(if workforce.diverse > 0 { ", diverse {workforce.diverse})\n\n" } else { ")\n\n" })
  var rows: List<List<Text>> = [["List", "Votes", "Candidates"]]
  for list in election.lists {
    rows.push([list.name, "{list.votes}", "{list.candidates.size}"])
  }

  text.add(unicode.format_table(rows, [:left, :right, :right]))
  votes = election.lists.sum(list => i128(list.votes))
  if votes > workforce.total() {
    text.add("\nPlease check: there are {votes} votes, which is more than the workforce.\n")
  }

  text
}
