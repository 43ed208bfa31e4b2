// How the tests start a session, and read its replies.

import ./computer { Level }
import ./games { Game }
import ./sessions { Session }

// Starts a session on the game, and then types each word of `typed` as a line of its own.
pub fn session_of(game: Game, typed: Str = "", level: Level = :easy) -> Session {
  var session = Session.new(game, level)
  for line in typed.words() { _ = session.respond(line) }
  session
}

// A reply to some moves is a blank line, the news, a picture that begins with a heading, and a
// prompt or the verdict.
fn find_heading(reply: [Text]) -> Int {
  reply.find_where(line => line.starts_with("Round ")) else panic("the reply has no picture")
}

pub fn news_in(reply: [Text]) -> List<Text> { copy reply[1..find_heading(reply)] }

// What's announced between the closing line and the last picture.
pub fn closing_news(reply: [Text]) -> List<Text> {
  news = news_in(reply)
  closing = news.find("The store closes, and everything rolls.") else panic("the store is open")
  copy news[closing + 1..]
}

pub fn heading_in(reply: [Text]) -> Text { reply[find_heading(reply)] }

// Rows count from 1, at the top of the lot.
pub fn row_in(reply: [Text], row: Int) -> Text { reply[find_heading(reply) + 1 + row] }

pub fn prompt_in(reply: [Text]) -> Text { reply.last() else panic("every line gets an answer") }
