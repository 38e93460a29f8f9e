// The lines of a night's file. Each is a key and its value.
import ./units { Range, Tenths }

pub data Mistake { line: Int?, message: Text }

pub table Key | word: Str   | needs: Str                                  | example: Str {
  night       | "night"     | "the evening's date"                        | "2027-05-12"
  sunset      | "sunset"    | "an evening time on the 24-hour clock"      | "19:55"
  sunrise     | "sunrise"   | "a morning time"                            | "05:25"
  air         | "air"       | "°F from -40 to 100, to a tenth"            | "50"
  low         | "low"       | "a range of °F within -40 to 100"           | "36 to 40"
  dew_point   | "dew-point" | "a range of °F within -40 to 100"           | "28 to 32"
  cloud       | "cloud"     | "a range of percent within 0 to 100"        | "0 to 40"
  wind        | "wind"      | "a range of mph within 0 to 100"            | "0 to 6"
  bed         | "bed"       | "a name"                                    | "North"
  damage      | "damage"    | "°F from -40 to 100, to a tenth"            | "29.5"
  startup     | "startup"   | "a length of time up to 24h, with its unit" | "7m30s"
  flow        | "flow"      | "whole gallons a minute, from 1 to 1000000" | "250"
  reading     | "reading"   | "a bed, a time and °F from -40 to 100, to a tenth" | "North 21:30 38.2"
  started     | "started"   | "a bed and a time"                          | "North 23:05"
  stopped     | "stopped"   | "a bed and a time"                          | "North 06:15"
}

pub data Entry { line: Int, key: Key, value: Text }

// Most of a large file is its log, which grows through the night. The rest is its setup.
pub type Part = setup | log

fn Key.part(self) -> Part {
  if self is :reading | :started | :stopped { :log } else { :setup }
}

// Visits the entries of one part, without keeping them. It checks the keys of both.
//
// A comment is a line that begins with #, or follows a # that stands alone. So "Bog #3" is a name.
pub fn for_each_entry<E>(text: Str, part: Part, visit: fn(Entry) fails E) {
  var entry = Entry { line: 0, key: :night, value: "" }
  for line in text.trim_prefix("\u{feff}").split('\n') {
    entry.line += 1
    var words = line.words()
    first = words.next() else continue
    if first.starts_with("#") { continue }

    entry.key = Key.all.first_where(key => first.equals_no_case_ascii(key.word)) else {
      known = Key.all.map(key => key.word).join(", ")
      fail entry.mistake("'{first}' isn't one of {known}")
    }

    if entry.key.part() != part { continue }

    entry.value.clear()
    while words.next() is some(word) and word != "#" {
      if not entry.value.is_empty() { entry.value.push(' ') }
      entry.value.add(word)
    }

    visit(entry)
  }
}

pub fn read_entries(text: Str, part: Part) -> List<Entry> {
  var entries = List<Entry>()
  for_each_entry(text, part, entry => entries.push(entry))
  entries
}

pub fn Entry.mistake(self, message: Str) -> Mistake { Mistake { line: @line, message } }

pub fn Entry.bad_value(self) -> Mistake {
  @mistake("{@key.word} needs {@key.needs}, as in '{@key.word} {@key.example}'")
}

// Finds the entry for a key that `owner`, such as "the forecast", must have exactly once.
pub fn only(entries: [Entry], key: Key, owner: Str) -> Entry {
  match entries.filter(entry => entry.key == key) {
    [entry] => entry
    [first, second, ..] =>
      fail second.mistake("{owner} already has {key.word}, on line {first.line}")
    [] => fail Mistake {
      line: none,
      message: "{owner} needs a line such as '{key.word} {key.example}'",
    }
  }
}

// Reads "3 to 8", or one number as a range with nothing else in it.
pub fn Entry.range(self) -> Range {
  (first, second) = @value.cut_text(" to ")
  low = Tenths.read(first) else fail @bad_value()
  high = Tenths.read(second else first) else fail @bad_value()
  if low > high {
    fail @mistake("the lower number comes first, as in '{@key.word} {high} to {low}'")
  }

  Range { low, high }
}
