test "blank lines, comments, capitals and spacing make no difference" {
  expect read_entries("# tonight\r\n\r\n  Bed \t Bog  #3 # by the road\r\n#bed South\nwind")
    == [Entry { line: 3, key: :bed, value: "Bog #3" }, Entry { line: 5, key: :wind, value: "" }]
}

test "a misspelled key is a mistake, and isn't skipped" {
  expect read_entries("air 50\nraeding North 21:30 30") fails Mistake { line: 2, .. }
}

test "a key has to be there exactly once" {
  entries = read_entries("air 50\nwind 3\nair 51")
  expect only(entries, :wind, "the forecast").value == "3"
  expect only(entries, :air, "the forecast") fails Mistake {
    line: 3,
    message: "the forecast already has air, on line 1",
  }

  expect only(entries, :cloud, "the forecast") fails Mistake {
    line: none,
    message: "the forecast needs a line such as 'cloud 0 to 40'",
  }
}

fn range_in(value: Str) -> Range { Entry { line: 1, key: :low, value }.range() }

test "a range is two numbers in order, or one" {
  expect range_in("-3.5 to 8") == Range { low: -3.5, high: 8 }
  expect range_in("4") == Range { low: 4, high: 4 }
  expect range_in("8 to 3") fails Mistake {
    message: "the lower number comes first, as in 'low 3.0 to 8.0'",
    ..,
  }

  expect range_in(each("", "3-8", "3 to", "3 to 8 to 9", "3.25", "nan")) fails Mistake {
    line: 1,
    ..,
  }
}
