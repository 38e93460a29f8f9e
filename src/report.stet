// Puts the plans into words for the watcher.
import printf
import unicode
import ./bed { Bed, latest }
import ./check { Reason }
import ./night_file { Watch }
import ./plan { Plan }
import ./units { Minute }

pub data Report { text: Text, needs_action: Bool }

// An old night's plan could say that all is well tonight, so it isn't shown.
pub fn watch_is_over(watch: Watch) -> Report {
  last = watch.forecast.last_minute()
  ended = "{watch.clock.show(last)} on {watch.clock.show_date(last)}"
  text =
    "CHECK NOW  This file is stale, since its watch ended at {ended}. Write tonight's forecast.\n"
  Report { text, needs_action: true }
}

// `plans` has one for each of the watch's beds.
pub fn report(watch: Watch, plans: [Plan]) -> Report {
  require plans.size == watch.beds.size

  actions = urgent_actions(watch, plans)
  var paragraphs: List<Text> = [
    "{watch.clock.show_date(watch.now)}, {watch.clock.show(watch.now)}\n",
  ]
  if not actions.is_empty() { paragraphs.push(as_lines(actions)) }
  paragraphs.push(bed_table(watch, plans))
  paragraphs.push(as_lines(summary(watch, plans)))
  Report { text: paragraphs.join("\n"), needs_action: not actions.is_empty() }
}

fn as_lines(lines: [Text]) -> Text {
  lines.map(line => "{printf.replace_control_chars(line)}\n").join("")
}

fn start_to_make(bed: Bed, plan: Plan) -> Minute? {
  if bed.started is none { plan.start } else { none }
}

fn urgent_actions(watch: Watch, plans: [Plan]) -> List<Text> {
  var starts = List<Text>(), checks = List<Text>()
  for index, plan in plans {
    name = watch.beds[index].name
    if start_to_make(watch.beds[index], plan) is some(start) and start <= watch.now {
      starts.push("START NOW  {name}: its start was due at {watch.clock.show(start)}.")
    }

    if plan.check is :now(reason) { checks.push("CHECK NOW  {name}: {explain(watch, reason)}.") }
  }

  starts + checks
}

fn explain(watch: Watch, reason: Reason) -> Text {
  match reason {
    :unmatched(reading) => {
      taken = "{reading.temperature}°F at {watch.clock.show(reading.minute)}"
      "no simulated night matches {taken}. Correct it, or widen the forecast"
    }
    :stale(reading) => "its last reading is stale ({span(watch.now - reading.minute)} old)"
    :no_reading => "it has no reading yet"
    :due => "its next reading is due"
  }
}

fn span(minutes: Int) -> Text {
  if minutes < 60 { "{minutes} min" } else { "{minutes / 60} h {minutes % 60} min" }
}

fn bed_table(watch: Watch, plans: [Plan]) -> Text {
  var rows: List<List<Text>> = [
    ["", "", "", "Latest", "Damage", "Likely", "1-in-20", "Water", "Likely"],
    ["Bed", "Start", "Check", "reading", "at °F", "low", "low", "until", "gallons"],
  ]

  for index, plan in plans { rows.push(bed_row(watch, watch.beds[index], plan)) }
  unicode.format_table(rows, [:left, :left, :left, :left, :right, :right, :right, :left, :right])
}

fn bed_row(watch: Watch, bed: Bed, plan: Plan) -> List<Text> {
  start: Text = match start_to_make(bed, plan) {
    none => if bed.started is none { "none" } else { "running" }
    some(minute) => if minute <= watch.now { "NOW" } else { watch.clock.show(minute) }
  }

  check: Text = if plan.check is :at(minute) { watch.clock.show(minute) } else { "NOW" }
  reading =
    latest(bed.readings).map(last => "{last.temperature} at {watch.clock.show(last.minute)}")
  var until = "-", gallons = "0"
  if plan.watering is some(watering) {
    more = if watering.has_thawed { "" } else { "+" }
    until = "{watch.clock.show(watering.until)}{more}"
    gallons = "{round_gallons(watering.gallons).with_commas()}{more}"
  }

  lows: List<Text> = ["{bed.damage}", "{plan.likely_low}", "{plan.cold_low}"]
  [bed.name, start, check, reading else "none"] + lows + [until, gallons]
}

// The estimate isn't good to the gallon, so it isn't shown that way.
fn round_gallons(gallons: Int) -> Int { gallons.round_up(100) }

fn summary(watch: Watch, plans: [Plan]) -> List<Text> {
  starts = List.filled_by(plans.size, index => start_to_make(watch.beds[index], plans[index]))
  checks = plans.map(plan => if plan.check is :at(minute) { some(minute) } else { some(watch.now) })
  waterings = plans.filter_map(plan => plan.watering)
  gallons = waterings.sum(watering => round_gallons(watering.gallons))
  at_least = if waterings.all(watering => watering.has_thawed) { "" } else { "at least " }
  [
    "Next start:   {soonest(watch, starts)}",
    "Next check:   {soonest(watch, checks)}",
    "Likely water: {at_least}{gallons.with_commas()} gallons",
  ]
}

// The first of the beds' times, and the beds that it's for.
fn soonest(watch: Watch, minutes: [Minute?]) -> Text {
  earliest = minutes.filter_map(minute => minute).min() else return "none expected"
  first = max(earliest, watch.now)
  var names = List<Text>()
  for index, minute in minutes {
    if minute is some(at) and at <= first { names.push(watch.beds[index].name) }
  }

  when: Text = if first == watch.now {
    "now"
  } else {
    "{watch.clock.show(first)}, in {span(first - watch.now)}"
  }

  "{when} ({names.join(", ")})"
}
