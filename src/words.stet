// Text that people typed or pasted.
import unicode

// Puts text on one line, with single spaces between its words and nothing that could steer a
// terminal or a printer. It's empty if there's nothing to see.
pub fn tidy(text: Str) -> Text {
  parts = unicode.split_where(
    text,
    char => char.is_space() or unicode.category(char).label is "Cc" | "Zs" | "Zl" | "Zp",
  )
  parts
    .map(part => without(part, char => char.is_unsafe_to_print()))
    .filter(part => not visible(part).is_empty())
    .join(" ")
}

// Two texts have one key if they differ only in case, spacing, the shape of an apostrophe or
// invisible marks. Some scripts need such marks to be shaped properly, so `tidy` can't drop them
// all.
pub fn key_of(text: Str) -> Text {
  unicode.name_key(visible(tidy(text))).replace("‘", "'").replace("’", "'")
}

// The text without its invisible marks.
pub fn visible(text: Str) -> Text { without(text, char => unicode.is_default_ignorable(char)) }

fn without(text: Str, is_unwanted: fn(Char) -> Bool) -> Text {
  unicode.split_where(text, is_unwanted).join("")
}

expect tidy("  Ann\t\n Marie\u{a0}Lee\x1b ") == "Ann Marie Lee"
expect tidy("\u{202e}Ali\u{200c}reza \u{2060}") == "Ali\u{200c}reza"
