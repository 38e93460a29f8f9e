// Puts the plans into words for the watcher.
import printf
import unicode
import ./bed { Bed, latest }
import ./named_beds { Selection }
import ./night_file { Watch }
import ./plan { Plan }
import ./units { Minute }
import ./urgent { Action, asks, must_tell, urgent_lines }
import ./wall_clock { show_span }
import ./water { watering_so_far }

pub data Report { text: Text, needs_action: Bool }

// An old night's plan could say that all is well tonight, so it isn't shown.
pub fn watch_is_over(watch: Watch) -> Report {
  claim result.needs_action, result.text.starts_with("CHECK NOW")

  last = watch.forecast.last_minute()
  ended = "{watch.clock.show(last)} on {watch.clock.show_date(last)}"
  text =
    "CHECK NOW  This file is stale, since its watch ended at {ended}. Write tonight's forecast.\n"
  Report { text, needs_action: true }
}

// Whether this report has a line for each action that has to be told, and needs action just when
// there is one.
pub spec fn Report.tells_of(self, watch: Watch, selection: Selection, plans: [Plan]) -> Bool {
  if plans.size != watch.beds.size { return false }

  is_any_due = any action in Action.all {
    any place, plan in plans { must_tell(action, watch, selection, plan, place) }
  }

  @needs_action == is_any_due and every action in Action.all {
    every place, plan in plans {
      if must_tell(action, watch, selection, plan, place) { asks(@text, action, watch.beds[place]) }
    }
  }
}

// `plans` has one for each of the watch's beds.
pub fn report(watch: Watch, selection: Selection, plans: [Plan]) -> Report {
  require plans.size == watch.beds.size

  claim result.tells_of(watch, selection, plans)

  actions = urgent_lines(watch, selection, plans)
  heading = "{watch.clock.show_date(watch.now)}, {watch.clock.show(watch.now)}\n"
  gap = if actions.is_empty() { "" } else { "\n" }
  shown = selection.shown(watch.beds)
  closing = summary(watch, shown, plans) + other_beds(watch, selection.missed_alarms(watch, plans))
  details = "{gap}\n{bed_table(watch, shown, plans)}\n{as_lines(closing)}"
  text = "{heading}{actions}{details}"
  prove every place in 0..plans.size { keeps_requests(actions, text, watch.beds[place]) } by {
    requests_are_kept(heading, actions, details, watch.beds[place])
  }

  Report { text, needs_action: not actions.is_empty() }
}

spec fn keeps_requests(part: [u8], whole: [u8], bed: Bed) -> Bool {
  every action in Action.all {
    if asks(part, action, bed) { asks(whole, action, bed) }
  }
}

proof fn requests_are_kept(heading: [u8], actions: [u8], details: [u8], bed: Bed) {
  claim keeps_requests(actions, heading + actions + details, bed)
}

fn as_lines(lines: [Text]) -> Text {
  lines.map(line => "{printf.replace_control_chars(line)}\n").join("")
}

// `shown` has the places of the beds to show.
fn bed_table(watch: Watch, shown: [Int], plans: [Plan]) -> Text {
  var rows: List<List<Text>> = [
    ["", "", "", "Latest", "Damage", "Likely", "1-in-20", "Water", "Likely"],
    ["Bed", "Start", "Check", "reading", "at °F", "low", "low", "until", "gallons"],
  ]

  for place in shown { rows.push(bed_row(watch, watch.beds[place], plans[place])) }

  unicode.format_table(rows, [:left, :left, :left, :left, :right, :right, :right, :left, :right])
}

fn bed_row(watch: Watch, bed: Bed, plan: Plan) -> List<Text> {
  start: Text = match plan.start_to_make(bed) {
    none => if bed.started is none { "none" } else { "running" }
    some(minute) => if minute <= watch.now { "NOW" } else { watch.clock.show(minute) }
  }

  check: Text = if plan.check is :at(minute) { watch.clock.show(minute) } else { "NOW" }
  reading =
    latest(bed.readings).map(last => "{last.temperature} at {watch.clock.show(last.minute)}")
  var until = "-", gallons = "0"
  if plan.watering is some(watering) {
    more = if watering.is_complete { "" } else { "+" }
    until = "{watch.clock.show(watering.until)}{more}"
    gallons = "{round_gallons(watering.gallons).with_commas()}{more}"
  }

  lows: List<Text> = ["{bed.damage}", "{plan.likely_low}", "{plan.cold_low}"]
  [bed.name, start, check, reading else "none"] + lows + [until, gallons]
}

// The estimate isn't good to the gallon, so it isn't shown that way.
fn round_gallons(gallons: Int) -> Int { gallons.round_up(100) }

fn summary(watch: Watch, shown: [Int], plans: [Plan]) -> List<Text> {
  starts = shown.filter_map(place => (try plans[place].start_to_make(watch.beds[place]), place))
  checks = shown.map(place => (plans[place].check.minute(watch.now), place))
  waterings = shown.filter_map(place => plans[place].watering)
  gallons = waterings.sum(watering => round_gallons(watering.gallons))
  at_least = if waterings.all(watering => watering.is_complete) { "" } else { "at least " }
  var lines: List<Text> = [
    "Next start:   {soonest(watch, starts)}",
    "Next check:   {soonest(watch, checks)}",
    "Likely water: {at_least}{gallons.with_commas()} gallons",
  ]

  used = shown.filter_map(place => watering_so_far(watch.beds[place], watch.now)?.gallons)
  if not used.is_empty() {
    lines.push("Water used:   {used.sum(round_gallons).with_commas()} gallons")
  }

  lines
}

// One line, or none if no hidden bed's alarm would be missed.
fn other_beds(watch: Watch, missed: [(Minute, Int)]) -> List<Text> {
  if missed.is_empty() { [] } else { ["Other beds:   check by {soonest(watch, missed)}"] }
}

// The first of these times, and the beds that it's for. Each comes with its bed's place.
fn soonest(watch: Watch, times: [(Minute, Int)]) -> Text {
  earliest = times.map(((at, _)) => at).min() else return "none expected"
  first = max(earliest, watch.now)
  var names = List<Text>()
  for (at, place) in times {
    if at <= first { names.push(watch.beds[place].name) }
  }

  when: Text = if first == watch.now {
    "now"
  } else {
    "{watch.clock.show(first)}, in {show_span(first - watch.now)}"
  }

  "{when} ({names.join(", ")})"
}
