// Splits a file into `[title]` sections of `name = value` entries.
import unicode

pub data Entry { line: Int, name: Str, value: Str }
pub data Section { line: Int, title: Str, entries: List<Entry> }

// What's wrong with a file, and where. The first line is 1.
pub data Mistake { line: Int, reason: Text }

pub Mistake is Shown {
  fn text(self) -> Text { "line {@line}: {@reason}" }
}

pub fn split(text: Str) -> List<Section> {
  var sections = List<Section>()
  for index, untrimmed in text.trim_prefix("\u{feff}").lines() {
    line = index + 1
    content = unicode.trim(untrimmed)

    // A comment has to be a whole line, because names such as "OM #4" have a # in them.
    if content.is_empty() or content.starts_with("#") { continue }

    if title_of(content) is some(title) {
      sections.push(Section { line, title, entries: [] })
      continue
    }

    entry = entry_of(line, content)
      else fail Mistake { line, reason: "expected \"name = value\" or \"[section]\"" }
    edit section = sections.last()
      else fail Mistake { line, reason: "expected a section, such as [base], before this line" }
    section.entries.push(entry)
  }

  sections
}

fn title_of(content: Str) -> Str? {
  rest = try content.strip_prefix("[")
  unicode.trim(try rest.strip_suffix("]"))
}

fn entry_of(line: Int, content: Str) -> Entry? {
  (name, value) = content.cut('=')
  entry = Entry { line, name: unicode.trim(name), value: unicode.trim(try value) }
  if entry.name.is_empty() or entry.value.is_empty() { none } else { entry }
}
