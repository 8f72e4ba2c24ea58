// Splits a file into `[title]` sections of `name = value` entries.

pub module

import unicode

pub data Entry { line: Int, name: Str, value: Str }
pub data Section { line: Int, title: Str, entries: List<Entry> }

// What's wrong with a file, and where. The first line is 1.
pub data Mistake { line: Int, reason: Text }

pub Mistake is Shown {
  fn text(self) -> Text { "line {@line}: {@reason}" }
}

// Some editors start a new line at these, and some don't. Either guess could be wrong about what a
// comment covers, so a line that has one inside it is refused.
const odd_breaks: List<Text> = ["\r", "\u{b}", "\u{c}", "\u{85}", "\u{2028}", "\u{2029}"]

pub fn split(text: Str) -> List<Section> fails Mistake {
  spec given = text.lines()

  // Only blank lines and comments are skipped. Each other line is there once, in the file's order,
  // so an entry is in the section whose title is the last one above it.
  claim if succeeds { line_numbers(result) == lines_with_content(given) }
  claim if succeeds {
    every section in result { is_taken_from(section, given) }
  }

  // Nothing that an editor could show as a line of its own is hidden in another, such as a comment.
  claim if succeeds {
    every line in given { is_one_line(content_of(line)) }
  }

  var sections = List<Section>()
  lines = text.lines()
  for index, untrimmed in lines {
    invariant line_numbers(sections) == lines_with_content(lines[..index])
    invariant every section in sections { is_taken_from(section, lines) }

    line = index + 1

    // Any line may be the first of a file that was joined on, and so have a byte-order mark.
    content = unicode.trim(untrimmed.trim_prefix("\u{feff}"))
    if odd_breaks.any(odd_break => content.contains(odd_break)) {
      fail Mistake {
        line,
        reason: "has a line break in it that isn't LF or CR LF, so what follows could be missed",
      }
    }

    is_skipped = content.is_empty() or is_comment(content)

    // Without this step, the first invariant takes a long search.
    prove lines_with_content(lines[..line])
      == lines_with_content(lines[..index]) + if is_skipped { [] } else { [line] }
    if is_skipped { continue }

    if title_of(content) is some(title) {
      sections.push(Section { line, title, entries: [] })
      continue
    }

    entry = entry_of(line, content) else fail not_an_entry(line, content)
    edit section = sections.last()
      else fail Mistake { line, reason: "expected a section, such as [base], before this line" }
    section.entries.push(entry)
  }

  sections
}

// A comment has to be a whole line, because names such as "OM #4" have a # in them. Some even begin
// with one, so "#6 Tile" is never a comment, whatever follows it.
pub fn is_comment(content: Str) -> Bool {
  content.starts_with("#") and content.get(1) is not some('0'..='9')
}

fn not_an_entry(line: Int, content: Str) -> Mistake {
  if content.starts_with("#") {
    Mistake { line, reason: `expected "name = value", or a space after the # if this is a comment` }
  } else {
    Mistake { line, reason: `expected "name = value" or "[section]"` }
  }
}

pub spec fn content_of(line: Str) -> Str { unicode.trim(line.trim_prefix("\u{feff}")) }

pub spec fn line_numbers(sections: [Section]) -> [Int] {
  sections.flat_map(section => [section.line] + section.entries.map(entry => entry.line))
}

pub spec fn lines_with_content(lines: [Str]) -> [Int] {
  last = lines.last() else return []
  content = content_of(last)
  is_skipped =
    content.size == 0 or (content[0] == '#' and not (content.size > 1 and '0' <= content[1] <= '9'))
  lines_with_content(lines[..lines.size - 1]) + if is_skipped { [] } else { [lines.size] }
}

// It has none of the breaks that Unicode makes mandatory, besides the LF that lines are split at.
pub spec fn is_one_line(content: Str) -> Bool {
  not (content.contains("\r")
    or content.contains("\u{b}")
    or content.contains("\u{c}")
    or content.contains("\u{85}")
    or content.contains("\u{2028}")
    or content.contains("\u{2029}"))
}

// The title and the entries are what the lines with their numbers say.
pub spec fn is_taken_from(section: Section, lines: [Str]) -> Bool {
  lines.get(section.line - 1) is some(heading)
    and is_title(content_of(heading), section.title)
    and every entry in section.entries {
      lines.get(entry.line - 1) is some(line) and is_entry(content_of(line), entry)
    }
}

pub spec fn is_title(content: Str, title: Str) -> Bool {
  opaque

  content.strip_prefix("[") is some(rest)
    and rest.strip_suffix("]") is some(inside)
    and title == unicode.trim(inside)
}

pub spec fn is_entry(content: Str, entry: Entry) -> Bool {
  opaque

  content.cut('=') is (name, some(value))
    and entry.name == unicode.trim(name)
    and entry.value == unicode.trim(value)
}

fn title_of(content: Str) -> Str? {
  claim if result is some(title) { is_title(content, title) }

  rest = try content.strip_prefix("[")
  unicode.trim(try rest.strip_suffix("]"))
}

fn entry_of(line: Int, content: Str) -> Entry? {
  claim if result is some(entry) { entry.line == line and is_entry(content, entry) }

  (name, value) = content.cut('=')
  entry = Entry { line, name: unicode.trim(name), value: unicode.trim(try value) }
  if entry.name.is_empty() or entry.value.is_empty() { none } else { entry }
}
