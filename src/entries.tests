test "blank lines, comments, capitals and spacing make no difference" {
  expect read_entries("# tonight\r\n\r\n  Bed \t Bog  #3 # by the road\r\n#bed South\nwind", :setup)
    == [Entry { line: 3, key: :bed, value: "Bog #3" }, Entry { line: 5, key: :wind, value: "" }]
}

test "a misspelled key is a mistake, and isn't skipped" {
  expect read_entries("air 50\nraeding North 21:30 30", :setup) fails Mistake { line: 2, .. }
}

test "a key has to be there exactly once" {
  entries = read_entries("air 50\nwind 3\nair 51", :setup)
  expect only(entries, :wind, "the forecast").value == "3"
  expect only(entries, :air, "the forecast") fails Mistake {
    line: 3,
    message: "the forecast already has air, on line 1",
  }

  expect only(entries, :cloud, "the forecast") fails Mistake {
    line: none,
    message: "the forecast needs a line such as 'cloud 0 to 40'",
  }
}

fn range_in(value: Str) -> Range { Entry { line: 1, key: :low, value }.range() }

test "a range is two numbers in order, or one" {
  expect range_in("-3.5 to 8") == Range { low: -3.5, high: 8 }
  expect range_in("4") == Range { low: 4, high: 4 }
  expect range_in("8 to 3") fails Mistake {
    message: "the lower number comes first, as in 'low 3.0 to 8.0'",
    ..,
  }

  expect range_in(each("", "3-8", "3 to", "3 to 8 to 9", "3.25", "nan")) fails Mistake {
    line: 1,
    ..,
  }
}

// The plain version splits the text into lists of lines and of words.
fn plain_entries(text: Str) -> List<Entry> {
  var entries = List<Entry>()
  for index, line in text.lines() {
    words = line.words().list()
    first = words.first() else continue
    if first.starts_with("#") { continue }

    key = Key.all.first_where(key => key.word == first.lower_ascii()) else {
      known = Key.all.map(key => key.word).join(", ")
      fail Mistake { line: index + 1, message: "'{first}' isn't one of {known}" }
    }

    end = words.find("#") else words.size
    entries.push(Entry { line: index + 1, key, value: words[1..end].join(" ") })
  }

  entries
}

table Piece | text: Str {
  reading   | "\nReading "
  started   | "\r\n started\t"
  stopped   | "\nSTOPPED "
  bed       | "\nbed "
  word      | "Süd"
  hash      | "#"
  space     | " "
  feed      | "\u{c}"
  carriage  | "\r"
  newline   | "\n"
  mark      | "\u{feff}"
}

test "both parts have the plain version's entries, or its mistake" (pieces: List<Piece>) {
  text = pieces.map(piece => piece.text).join("")
  part = each(Part.all)
  all = plain_entries(text) catch mistake {
    expect read_entries(text, part) fails Mistake { line, message }
      and Mistake { line, message } == mistake
    return
  }

  expect read_entries(text, part)
    == all.filter(entry => (entry.key is :reading | :started | :stopped) == (part is :log))
}

expect read_entries("\u{feff}reading a\nbed b", :log)
  == [Entry { line: 1, key: :reading, value: "a" }]
