// Text that people typed.
import unicode

// Puts text on one line, with single spaces between its words and nothing that could steer a
// terminal or a printer.
pub fn tidy(text: Str) -> Text {
  parts = unicode.split_where(
    text,
    char => char.is_space() or unicode.category(char).label is "Cc" | "Zs" | "Zl" | "Zp",
  )
  parts.filter(part => not part.is_empty()).join(" ")
}

expect tidy("  Ann\t\n Marie\u{a0}Lee\x1b ") == "Ann Marie Lee"
