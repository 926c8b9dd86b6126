// When two labels, or two names of points, tests or kinds, count as the same.
import unicode

// Two have the same key if they differ only in case, in characters that show nothing, or in the
// sort and the amount of white space between and around their words.
pub fn key_of(name: Str) -> Text {
  var shown = Text()
  for c in name.chars {
    if not shows_nothing(c) { shown.push_char(c) }
  }

  unicode.words(unicode.name_key(shown)).join(" ")
}

// Unicode doesn't list U+FFF9 to U+FFFC as ignorable, but Chromium draws them with no width.
fn shows_nothing(c: Char) -> Bool {
  unicode.is_default_ignorable(c)
    or (unicode.category(c) is :control and not c.is_space())
    or c is '\u{fff9}'..='\u{fffc}'
}

expect key_of(" RO   Permeate ") == "ro permeate"
