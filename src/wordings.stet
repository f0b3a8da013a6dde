// When two texts are the same wording.
import unicode

// The text as it's saved: with single plain spaces, and each accent written in one way.
pub fn tidy(typed: Str) -> Text {
  unmarked = typed.replace("\u{feff}", "")  // `words` would turn a byte order mark into a space.
  unicode.nfc(unicode.words(unmarked).join(" "))
}

// Two texts read the same if this gives the same for both. It also leaves out the characters that
// don't show. Those are still saved, since some scripts and emoji need them to be drawn well.
pub fn reading(text: Str) -> Text { tidy(unicode.split_where(text, is_invisible).join("")) }

pub fn is_blank(text: Str) -> Bool { text.chars.all(c => c.is_space() or is_invisible(c)) }

fn is_invisible(c: Char) -> Bool {
  unicode.is_default_ignorable(c) or (unicode.category(c) is :control and not c.is_space())
}
