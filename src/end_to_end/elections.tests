// The election files that tests of several subjects share.
import ../fixtures { lists_of }

pub const plant: [u8] = embed "../../examples/plant.txt"
pub const declined: [u8] = embed "../../examples/declined.txt"

// The election of examples/declined.txt, on lines 1 to 17, before anyone has left.
pub fn small_plant() -> Text { declined.utf8_lossy().cut_text("withdrawn").0 }

// Three seats, with one for a woman.
pub const small_workforce = "workforce women 16\nworkforce men 31\nminimum proportional\n"

// An election file for lists in the form that `lists_of` reads.
pub fn list_file(seats: Int, minimum: Str, outline: Str) -> Text {
  var text = "workforce women 900\nworkforce men 2000\nseats {seats}\nminimum {minimum}\n"
  for list in lists_of(outline) {
    text.add("list {list.name}\nvotes {list.votes}\n")
    for candidate in list.candidates { text.add("{candidate.gender.name} {candidate.name}\n") }
  }

  text
}

// With these few women, the men win every seat when the minimum is worked out.
pub const few_women = "workforce women 3\nworkforce men 44\nminimum proportional\n"
  + "list A\nvotes 30\nwoman Anna\nman Otto\nman Udo\nman Veit\nlist B\nvotes 17\nman Jan\n"

// Workshop has nobody left, and the two who are waiting have equal quotients.
pub const tied_runners_up = small_workforce.replace("proportional", "none")
  + "list Workshop\nvotes 20\nman Otto Brandt\n"
  + "list Sales\nvotes 12\nman Stefan Haas\nman Uwe Lorenz\n"
  + "list Office\nvotes 12\nman Jan Vogel\nwoman Lena Krüger\n"

// Three seats, and on lines 1 to 11 a woman and two men with these votes.
pub fn three_stand(woman: Int, man: Int, other_man: Int) -> Text {
  small_workforce
    + "majority\nballots 40\n"
    + "woman Al\nvotes {woman}\nman Bo\nvotes {man}\nman Cy\nvotes {other_man}\n"
}
