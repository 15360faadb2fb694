// Some words that may name an obstacle. The name is kept apart from the rest, so that the sheet can
// keep it on one line with its number. It's empty if no obstacle is named.
pub data Phrase { before: Text, name: Text = "", after: Text = "" }

pub fn plain(words: Str) -> Phrase { Phrase { before: words } }

// An obstacle's name, such as "jump 2".
pub fn naming(kind: Str, number: Int) -> Phrase { Phrase { before: "", name: "{kind} {number}" } }

pub fn Phrase.led_by(self, words: Str) -> Phrase { Phrase { ..self, before: "{words}{@before}" } }

// Punctuation that touches the name stays with it.
pub fn Phrase.followed_by(self, words: Str) -> Phrase {
  if @name.is_empty() { return plain(@text() + words) }
  touching = if @after.is_empty() { words.cut(' ').0 } else { "" }
  Phrase { ..self, name: @name + touching, after: @after + words[touching.size..] }
}

pub fn Phrase.text(self) -> Text { "{@before}{@name}{@after}" }

expect naming("tunnel", 12).followed_by("'s exit").led_by("1.0 m past ")
  == Phrase { before: "1.0 m past ", name: "tunnel 12's", after: " exit" }

expect naming("Jump", 2).followed_by(": wrap").followed_by(", by a 5 m tunnel")
  == Phrase { before: "", name: "Jump 2:", after: " wrap, by a 5 m tunnel" }

expect plain("at the start").followed_by(", by a jump") == plain("at the start, by a jump")
