test "entries belong to the section above them" {
  expect split("# A glaze\n[base]\n  OM #4 = 20 \n\nFrit 3134=5\n[ additions ]\n") == [
    Section {
      line: 2,
      title: "base",
      entries: [
        Entry { line: 3, name: "OM #4", value: "20" },
        Entry { line: 5, name: "Frit 3134", value: "5" },
      ],
    },
    Section { line: 6, title: "additions", entries: [] },
  ]
}

test "a name that begins with # and a digit isn't taken for a comment" {
  name = each("#6 Tile", "#0", "#90 Silica")
  expect split("[base]\n{name} = 20")[0].entries == [Entry { line: 2, name, value: "20" }]
}

test "any other line that begins with # is a comment" {
  comment =
    each("#", "#=", "# 6 Tile = 20", "#Silica = 20", "##6 Tile = 20", "# 1 test", "  #[base]")
  expect split("[base]\n{comment}") == split("[base]")
}

test "a line that begins with # and a digit has to be an entry" {
  expect split("[base]\n{each("#1 test", "#6 Tile =")}") fails Mistake {
    line: 2,
    reason: `expected "name = value", or a space after the # if this is a comment`,
  }
}

test "a byte-order mark, CR LF and no-break spaces change nothing" {
  expect split("\u{feff}[base]\r\nSilica\u{a0}= 1\r\n") == split("[base]\nSilica = 1")
}

test "an odd line break at either end of a line hides nothing, and is allowed" {
  odd = each("\r", "\u{b}", "\u{c}", "\u{85}", "\u{2028}", "\u{2029}")
  expect split("{odd}[base]{odd}\r\n{odd}\nA = 1{odd}") == split("[base]\n\nA = 1")
}

test "a line that's neither a title nor an entry is refused" {
  line = each("Silica 20", "= 20", "Silica =", "[additions")
  expect split("[base]\n{line}") fails Mistake {
    line: 2,
    reason: `expected "name = value" or "[section]"`,
  }
}

test "an entry needs a section" {
  expect split("\nSilica = 20") fails Mistake {
    line: 2,
    reason: "expected a section, such as [base], before this line",
  }
}
