import unicode

// Two names have the same key if they read the same on a screen, where a run of spaces shows as
// one.
pub fn key_of(name: Str) -> Text {
  unicode.name_key(name).split(' ').list().filter(word => word != "").join(" ")
}

expect key_of(" RO   Permeate ") == "ro permeate"
