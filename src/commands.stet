// What a line of input means.

import ./lots { Move }

pub type Command = play(moves: List<Move>, ends_turn: Bool) | look | hint | help | quit

pub table BadLine | message: Str {
  unknown_word    | "I don't know that command. Type moves such as `e e grab` or `eeg`, or `help`."
  after_pass      | "`pass` ends your turn, so it has to come last."
  no_count        | "Say how many carts to unhook, such as u2."
}

const digits = ascii_set("0123456789")

// Each of these may also be typed as its first letter.
table Word | move: Move? {
  north    | some(:go(:north))
  east     | some(:go(:east))
  south    | some(:go(:south))
  west     | some(:go(:west))
  grab     | some(:grab)
  release  | some(:release)
  pass     | none
}

pub fn parse(line: Str) -> Command {
  text = line.trim().lower_ascii()
  match text[..] {
    "" | "look" => return :look
    "hint" => return :hint
    "help" | "?" => return :help
    "quit" | "q" => return :quit
    else => {}
  }

  var moves = List<Move>(), ends_turn = false, words = text.words()
  while words.next() is some(typed) {
    steps: List<Move?> = if typed is "unhook" | "u" {
      [unhooking(words.next() else "") else fail BadLine.no_count]
    } else {
      spell_out(typed)
    }

    for step in steps {
      if ends_turn { fail BadLine.after_pass }
      if step is some(move) { moves.push(move) } else { ends_turn = true }
    }
  }

  :play(moves, ends_turn)
}

// Reads a whole word such as "grab", or a run of first letters such as "eeg" or "eu2w". A pass is
// none.
fn spell_out(typed: Str) -> List<Move?> {
  if Word.from_name(typed) is some(word) { return [word.move] }
  var steps = List<Move?>(), rest = typed.bytes
  while rest.first() is some(letter) {
    if letter == 'u' {
      end = rest.skip(1, digits)
      steps.push(unhooking(rest[1..end]) else fail BadLine.unknown_word)
      rest = rest[end..]
    } else {
      word = Word.all.first_where(word => word.name[0] == letter) else fail BadLine.unknown_word
      steps.push(word.move)
      rest = rest[1..]
    }
  }

  steps
}

// Returns none unless the count is one or two digits.
fn unhooking(count: [u8]) -> Move? {
  if count.size > 2 { return none }
  :unhook(try count.parse_digits(10))
}
