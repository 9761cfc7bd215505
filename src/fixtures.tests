// Short ways to write lists, draws and councils in tests.
import ./council { Council }
import ./election { Candidate, CandidateList, Gender }
import ./ranking { Draw }

// "A:60:mw B:30:d" is list A with 60 votes, a man A1 and a woman A2, and list B with a diverse B1.
pub fn lists_of(outline: Str) -> List<CandidateList> {
  outline.words().map(word => {
    [name, votes, letters] = word.split(':').list() else panic("a list has three parts")
    var candidates = List<Candidate>()
    for index, letter in letters.bytes {
      gender: Gender = match letter {
        'w' => :woman
        'm' => :man
        else => :diverse
      }

      candidates.push(Candidate { name: "{name}{index + 1}", gender })
    }

    CandidateList { name, votes: votes.parse_digits(10) else panic("votes are digits"), candidates }
  })
}

pub fn drawn(won: Str, lost: Str) -> Draw {
  Draw { line: 7, won: won.words().map(name => "{name}"), lost: lost.words().map(name => "{name}") }
}

pub fn member_names(council: Council) -> Text {
  council.members().map(member => member.name).join(" ")
}
