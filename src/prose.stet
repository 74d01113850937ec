// Wraps sentences to the page.
import unicode/wrapping

const page_width = 80.0

pub fn paragraph(prose: Str, bullet: Str = "") -> Text {
  width = page_width - F64(bullet.size)
  rows = wrapping.at_spaces(prose.replace("\n", " "), width, word => F64(word.size))
  bullet + rows.join("\n" + " ".repeat(bullet.size)) + "\n"
}
