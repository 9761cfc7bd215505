// Reads an election file. Each line is a keyword and its value, as README.md describes.
import unicode
import ./election { Absence, Candidate, CandidateList, Departure, Election, Gender, Guarantee }
import ./election { Leaving, Mistake, Rule, Seats, Voting, Workforce }
import ./election { are_individuals, have_distinct_names }
import ./quotient { Tally }
import ./ranking { Draw, Stage }

data Line { number: Int, keyword: Str, value: Str }

fn Line.mistake(self, message: Str) -> Mistake { Mistake { line: @number, message } }

fn split_first_word(text: Str) -> (Str, Str) {
  at = text.find_in(ascii_set(" \t")) else return (text, "")
  (text[..at], unicode.trim(text[at..]))
}

fn Line.tally(self, digits: Str) -> Tally {
  if digits.is_empty() or not digits.bytes.all(byte => byte.is_digit()) {
    fail @mistake("expected a whole number in plain digits, but found \"{digits}\"")
  }

  digits.parse_digits(10) else fail @mistake("{digits} is too large")
}

fn Line.group(self, word: Str) -> Gender {
  Gender.all.first_where(gender => gender.plural == word)
    else fail @mistake("expected women, men or diverse, but found \"{word}\"")
}

// Word processors swap one apostrophe or hyphen for another unasked.
fn plain_mark(char: Char) -> Char {
  match char {
    '\u{60}' | '\u{b4}' | '\u{2b9}' | '\u{2bc}' | '\u{2018}'..='\u{201b}' | '\u{2032}'
      | '\u{ff07}' => '\''
    '\u{2010}'..='\u{2015}' | '\u{2212}' => '-'
    else => char
  }
}

// Case, spacing, invisible characters and how an accent, an apostrophe or a hyphen was typed don't
// tell two names apart, since a reader of the report couldn't rely on them either.
fn key_of(name: Str) -> Text {
  var visible = ""
  for char in name.chars {
    if not unicode.is_default_ignorable(char) { visible.push_char(char) }
  }

  // Turkish capitalizes ı as I and i as İ, which name_key doesn't allow for.
  folded =
    unicode.name_key(unicode.words(visible).join(" ")).replace("ı", "i").replace("i\u{307}", "i")

  // This comes last, since name_key turns some other characters into apostrophes.
  var key = ""
  for char in folded.chars { key.push_char(plain_mark(char)) }
  key
}

fn Line.name(self) -> Str {
  if key_of(@value).is_empty() { fail @mistake("expected a name after \"{@keyword}\"") }
  if @value.char_list().any(char => char.is_unsafe_to_print()) {
    fail @mistake("a name can't hold a tab or another control character")
  }

  @value
}

fn Line.rule(self) -> Rule {
  match split_first_word(@value) {
    ("none", "") => :no_minimum
    ("proportional", "") => :proportional
    (_, "") => fail @mistake(
      "expected proportional, none, or a number and a gender, as in \"minimum 2 women\""
    )
    (digits, word) => :fixed(Guarantee { seats: @tally(digits), gender: @group(word) })
  }
}

// The names of the lists, or of the candidates.
type Names { noun: Text, spellings: Map<Text, Text> = Map() }
  claim every key, name in @spellings { key_of(name) == key }

spec fn Names.has(self, name: Str) -> Bool {
  any _, spelling in @spellings { spelling == name }
}

fn Names.declare(edit self, line: Line) -> Text {
  claim if succeeds { @has(result) and not (old self).has(result) }
  claim every other: Text {
    if (old self).has(other) { @has(other) }
  }

  name = line.name()
  key = key_of(name)
  if @spellings.has(key) {
    fail line.mistake("there's already a {@noun} called \"{name}\"")
  }

  @spellings[key] = name
  name
}

fn Names.look_up(self, line: Line) -> Text {
  name = line.name()
  @spellings.get(key_of(name))
    else fail line.mistake("no {@noun} above this line is called \"{name}\"")
}

data OpenList { line: Int, name: Text, votes: Tally? = none, candidates: List<Candidate> = [] }

data Votes { line: Int, count: Tally }

// A candidate in a majority election.
data Individual { line: Int, candidate: Candidate, votes: Votes? = none }

fn Individual.as_list(self, ballots: Tally) -> CandidateList {
  votes = @votes else fail Mistake { line: @line, message: "this candidate has no \"votes\" line" }
  if votes.count > ballots {
    fail Mistake {
      line: votes.line,
      message: "a candidate can't have more votes than there are ballots ({ballots})",
    }
  }

  CandidateList { name: @candidate.name, votes: votes.count, candidates: [@candidate] }
}

data OpenMajority { line: Int, ballots: Tally? = none, individuals: List<Individual> = [] }

// The list, the majority election or the draw that the latest lines belong to.
type Section = outside | list(OpenList) | majority(OpenMajority) | draw(Stage, Draw)

type Parser {
  workforce: Map<Gender, Tally> = Map(),
  seats: Seats? = none,
  rule: Rule? = none,
  voting: Voting = :by_list,
  lists: List<CandidateList> = [],
  departures: List<Departure> = [],
  absences: List<Absence> = [],
  draws: Map<Stage, Draw> = Map(),
  list_names: Names = Names { noun: "list" },
  candidate_names: Names = Names { noun: "candidate" },
  section: Section = :outside,
}
  claim have_distinct_names(@lists)
  claim if @voting is :majority(_) { are_individuals(@lists) and @section is not :list(_) }
  claim every list in @lists {
    (@voting is :majority(_) or @list_names.has(list.name))
      and every candidate in list.candidates { @candidate_names.has(candidate.name) }
  }
  claim if @section is :list(open) {
    @list_names.has(open.name)
      and (every candidate in open.candidates { @candidate_names.has(candidate.name) })
      and open.candidates.all_distinct(candidate => candidate.name)
      and every list in @lists {
        list.name != open.name and every one in list.candidates {
          every other in open.candidates { one.name != other.name }
        }
      }
  }
  claim if @section is :majority(open) {
    (every each in open.individuals { @candidate_names.has(each.candidate.name) })
      and open.individuals.all_distinct(each => each.candidate.name)
  }

fn Parser.has_majority(self) -> Bool { @section is :majority(_) or @voting is :majority(_) }

fn Parser.close_section(edit self) {
  match replace(edit @section, :outside) {
    :outside => {}
    :list(OpenList { line, name, votes, candidates }) => {
      if candidates.is_empty() {
        fail Mistake { line, message: "this list has no candidates" }
      }

      counted = votes else fail Mistake { line, message: "this list has no \"votes\" line" }
      @lists.push(CandidateList { name, votes: counted, candidates })
    }
    :majority(OpenMajority { line, ballots, individuals }) => {
      if individuals.is_empty() {
        fail Mistake { line, message: "this majority election has no candidates" }
      }

      valid = ballots
        else fail Mistake { line, message: "this majority election has no \"ballots\" line" }
      @lists = individuals.map(individual => individual.as_list(valid))
      @voting = :majority(valid)
    }
    :draw(stage, draw) => @draws[stage] = draw
  }
}

fn Parser.read_workforce(edit self, line: Line) {
  (word, digits) = split_first_word(line.value)
  gender = line.group(word)
  if @workforce.has(gender) { fail line.mistake("\"workforce {word}\" is given twice") }
  @workforce[gender] = line.tally(digits)
}

fn Parser.read_seats(edit self, line: Line) {
  if @seats is not none { fail line.mistake("\"seats\" is given twice") }
  @seats = Seats.of(line.tally(line.value)) else fail line.mistake("a council has at least 1 seat")
}

fn Parser.read_rule(edit self, line: Line) {
  if @rule is not none { fail line.mistake("\"minimum\" is given twice") }
  @rule = line.rule()
}

fn Parser.read_ballots(edit self, line: Line) {
  if edit @section is :majority(majority) {
    if majority.ballots is not none { fail line.mistake("\"ballots\" is given twice") }
    majority.ballots = line.tally(line.value)
  } else {
    fail line.mistake("ballots belong below a \"majority\" line")
  }
}

fn Parser.read_votes(edit self, line: Line) {
  if edit @section is :list(list) {
    if list.votes is not none { fail line.mistake("this list's votes are given twice") }
    list.votes = line.tally(line.value)
  } else if edit @section is :majority(majority)
      and edit majority.individuals.last() is some(individual) {
    if individual.votes is not none { fail line.mistake("this candidate's votes are given twice") }
    individual.votes = Votes { line: line.number, count: line.tally(line.value) }
  } else if @has_majority() {
    fail line.mistake("votes belong below a candidate")
  } else {
    fail line.mistake("votes belong below a \"list\" line")
  }
}

fn Parser.read_candidate(edit self, line: Line, gender: Gender) {
  if edit @section is :list(list) {
    list.candidates.push(Candidate { name: @candidate_names.declare(line), gender })
  } else if edit @section is :majority(majority) {
    candidate = Candidate { name: @candidate_names.declare(line), gender }
    majority.individuals.push(Individual { line: line.number, candidate })
  } else {
    heading = if @has_majority() { "majority" } else { "list" }
    fail line.mistake("a candidate belongs below a \"{heading}\" line")
  }
}

fn Parser.read_departure(edit self, line: Line, kind: Leaving) {
  @departures.push(Departure { line: line.number, name: @candidate_names.look_up(line), kind })
}

fn Parser.read_absence(edit self, line: Line) {
  @absences.push(Absence { line: line.number, name: @candidate_names.look_up(line) })
}

fn Parser.stage(self, line: Line) -> Stage {
  match split_first_word(line.value) {
    ("minimum", "") => :minimum
    ("reserved", "") => :reserved
    ("seats", "") => :seats
    ("replacement", "") => :replacement
    ("transfer", "") => :transfer
    ("successor", member) => {
      name = @candidate_names.look_up(Line { ..line, keyword: "successor", value: member })
      if not @departures.any(departure => departure.kind is :resigned and departure.name == name) {
        fail line.mistake("no line above this one says that \"{name}\" resigned")
      }

      :successor(name)
    }
    ("stand-in", member) => {
      name = @candidate_names.look_up(Line { ..line, keyword: "stand-in", value: member })
      if not @absences.any(absence => absence.name == name) {
        fail line.mistake("no line above this one says that \"{name}\" is absent")
      }

      :stand_in(name)
    }
    else => {
      stages = if @has_majority() { "reserved, seats" } else { "seats, replacement, transfer" }
      fail line.mistake("expected minimum, {stages}, successor or stand-in after \"draw\"")
    }
  }
}

fn Parser.open_draw(edit self, line: Line) {
  stage = @stage(line)
  if @draws.has(stage) { fail line.mistake("\"draw {stage.words()}\" is given twice") }
  @section = :draw(stage, Draw { line: line.number, won: [], lost: [] })
}

fn Parser.read_lot(edit self, line: Line) {
  if edit @section is :draw(stage, draw) {
    name: Text = match stage {
      :minimum => line.group(line.value).plural
      :reserved | :replacement => @candidate_names.look_up(line)
      :seats | :transfer | :successor(_) | :stand_in(_) => match @voting {
        :by_list => @list_names.look_up(line)
        :majority(_) => @candidate_names.look_up(line)
      }
    }

    if line.keyword == "won" { draw.won.push(name) } else { draw.lost.push(name) }
  } else {
    fail line.mistake("\"{line.keyword}\" belongs below a \"draw\" line")
  }
}

const both_kinds = "a file can't have both \"list\" and \"majority\" lines"

fn Parser.open_list(edit self, line: Line) {
  if @has_majority() { fail line.mistake(both_kinds) }
  @close_section()
  @section = :list(OpenList { line: line.number, name: @list_names.declare(line) })
}

fn Parser.open_majority(edit self, line: Line) {
  if @has_majority() { fail line.mistake("\"majority\" is given twice") }
  if @section is :list(_) or not @lists.is_empty() { fail line.mistake(both_kinds) }
  if not line.value.is_empty() { fail line.mistake("expected nothing after \"majority\"") }
  @close_section()
  @section = :majority(OpenMajority { line: line.number })
}

fn Parser.read(edit self, line: Line) {
  if line.keyword is "workforce" | "seats" | "minimum" | "resigned" | "withdrawn" | "absent"
      | "draw" {
    @close_section()
  }

  match line.keyword {
    "workforce" => @read_workforce(line)
    "seats" => @read_seats(line)
    "minimum" => @read_rule(line)
    "list" => @open_list(line)
    "majority" => @open_majority(line)
    "ballots" => @read_ballots(line)
    "votes" => @read_votes(line)
    "woman" => @read_candidate(line, :woman)
    "man" => @read_candidate(line, :man)
    "diverse" => @read_candidate(line, :diverse)
    "resigned" => @read_departure(line, :resigned)
    "withdrawn" => @read_departure(line, :withdrawn)
    "absent" => @read_absence(line)
    "draw" => @open_draw(line)
    "won" | "lost" => @read_lot(line)
    "won/lost" => fail line.mistake("write either \"won\" or \"lost\" here, as the draw came out")
    else => fail line.mistake("a line can't begin with \"{line.keyword}\". See --help")
  }
}

fn missing(keywords: Str) -> Mistake { Mistake { message: "there's no \"{keywords}\" line" } }

fn Parser.finish(edit self) -> Election {
  @close_section()
  workforce = Workforce {
    women: @workforce.get(:woman) else fail missing("workforce women"),
    men: @workforce.get(:man) else fail missing("workforce men"),
    diverse: @workforce.get(:diverse) else 0,
  }

  rule = @rule else fail missing("minimum")
  if @lists.is_empty() {
    fail Mistake { message: "there's no \"list\" line, and no \"majority\" line" }
  }

  Election {
    workforce,
    seats: @seats,
    rule,
    voting: @voting,
    lists: @lists,
    departures: @departures,
    absences: @absences,
    draws: @draws,
  }
}

// Some editors begin a new line at these and some don't, so there's no telling where a comment
// ends.
fn is_unusual_line_break(char: Char) -> Bool {
  char is '\r' | '\u{b}' | '\u{c}' | '\u{85}' | '\u{2028}' | '\u{2029}'
}

pub fn read_election(input: [u8]) -> Election {
  claim if succeeds { result.is_well_formed() }

  text = input.utf8() else fail Mistake { message: "the file has to be saved as UTF-8 text" }
  var parser = Parser {}
  for index, untrimmed in text.lines() {
    content = unicode.trim(untrimmed)
    (keyword, value) = split_first_word(content)
    line = Line { number: index + 1, keyword, value }
    if content.char_list().any(is_unusual_line_break) {
      fail line.mistake("this line holds an unusual line break. Replace it with an ordinary one")
    }

    if content.is_empty() or content.starts_with("#") { continue }
    parser.read(line)
  }

  parser.finish()
}
