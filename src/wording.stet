// When two texts read the same, both for refusing a repeat and for filling in points.
import unicode

// A reader can't see invisible characters, or how many spaces there are and of what kind.
pub fn as_it_reads(text: Str) -> Text {
  var visible = ""
  for char in text.chars {
    if not unicode.is_default_ignorable(char) { visible.push_char(char) }
  }

  unicode.name_key(unicode.words(visible).join(" "))
}
