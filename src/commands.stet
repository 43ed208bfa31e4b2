// What a line of input means.

import ./lots { Move }

pub type Command = play(moves: List<Move>, ends_turn: Bool) | look | hint | help | quit

pub table BadLine | message: Str {
  unknown_word    | "I don't know that command. Type moves such as `e e grab` or `eeg`, or `help`."
  after_pass      | "`pass` ends your turn, so it has to come last."
}

// Each of these may also be typed as its first letter.
table Word | move: Move? {
  north    | some(:go(:north))
  east     | some(:go(:east))
  south    | some(:go(:south))
  west     | some(:go(:west))
  grab     | some(:grab)
  release  | some(:release)
  pass     | none
}

pub fn parse(line: Str) -> Command {
  text = line.trim().lower_ascii()
  match text[..] {
    "" | "look" => return :look
    "hint" => return :hint
    "help" | "?" => return :help
    "quit" | "q" => return :quit
    else => {}
  }

  var moves = List<Move>(), ends_turn = false
  for typed in text.words() {
    for word in spell_out(typed) {
      if ends_turn { fail BadLine.after_pass }
      if word.move is some(move) { moves.push(move) } else { ends_turn = true }
    }
  }

  :play(moves, ends_turn)
}

// Reads a whole word such as "grab", or a run of first letters such as "eeg".
fn spell_out(typed: Str) -> List<Word> {
  if Word.from_name(typed) is some(word) { return [word] }
  var words = List<Word>()
  for letter in typed.bytes {
    words.push(Word.all.first_where(word => word.name[0] == letter) else fail BadLine.unknown_word)
  }

  words
}
