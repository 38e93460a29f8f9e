// Puts the plans into words for the watcher.
import printf
import unicode
import ./bed { Bed, latest }
import ./check { deadline }
import ./night_file { Watch }
import ./plan { Plan }
import ./units { Minute }
import ./urgent { Action, asks, must_tell, urgent_lines }
import ./wall_clock { show_span }
import ./water { watering_so_far }

pub data Report { text: Text, needs_action: Bool }

// An old night's plan could say that all is well tonight, so it isn't shown.
pub fn watch_is_over(watch: Watch) -> Report {
  claim result.needs_action, result.text.starts_with("CHECK NOW")

  last = watch.forecast.last_minute()
  ended = "{watch.clock.show(last)} on {watch.clock.show_date(last)}"
  text =
    "CHECK NOW  This file is stale, since its watch ended at {ended}. Write tonight's forecast.\n"
  Report { text, needs_action: true }
}

// Whether this report has a line for each action that has to be told, and needs action just when
// there is one.
pub spec fn Report.tells_of(self, watch: Watch, plans: [Plan]) -> Bool {
  if plans.size != watch.beds.size { return false }

  is_any_due = any action in Action.all {
    any place, plan in plans { must_tell(action, watch, plan, place) }
  }

  @needs_action == is_any_due and every action in Action.all {
    every place, plan in plans {
      if must_tell(action, watch, plan, place) { asks(@text, action, watch.beds[place]) }
    }
  }
}

// `plans` has one for each of the watch's beds.
pub fn report(watch: Watch, plans: [Plan]) -> Report {
  require plans.size == watch.beds.size

  claim result.tells_of(watch, plans)

  actions = urgent_lines(watch, plans)
  heading = "{watch.clock.show_date(watch.now)}, {watch.clock.show(watch.now)}\n"
  gap = if actions.is_empty() { "" } else { "\n" }
  details = "{gap}\n{bed_table(watch, plans)}\n{as_lines(summary(watch, plans))}"
  text = "{heading}{actions}{details}"
  prove every index in 0..plans.size { keeps_requests(actions, text, watch.beds[index]) } by {
    requests_are_kept(heading, actions, details, watch.beds[index])
  }

  Report { text, needs_action: not actions.is_empty() }
}

spec fn keeps_requests(part: [u8], whole: [u8], bed: Bed) -> Bool {
  every action in Action.all {
    if asks(part, action, bed) { asks(whole, action, bed) }
  }
}

proof fn requests_are_kept(heading: [u8], actions: [u8], details: [u8], bed: Bed) {
  claim keeps_requests(actions, heading + actions + details, bed)
}

fn as_lines(lines: [Text]) -> Text {
  lines.map(line => "{printf.replace_control_chars(line)}\n").join("")
}

fn bed_table(watch: Watch, plans: [Plan]) -> Text {
  var rows: List<List<Text>> = [
    ["", "", "", "Latest", "Damage", "Likely", "1-in-20", "Water", "Likely"],
    ["Bed", "Start", "Check", "reading", "at °F", "low", "low", "until", "gallons"],
  ]

  for index, plan in plans {
    if watch.shows(index) { rows.push(bed_row(watch, watch.beds[index], plan)) }
  }

  unicode.format_table(rows, [:left, :left, :left, :left, :right, :right, :right, :left, :right])
}

fn bed_row(watch: Watch, bed: Bed, plan: Plan) -> List<Text> {
  start: Text = match plan.start_to_make(bed) {
    none => if bed.started is none { "none" } else { "running" }
    some(minute) => if minute <= watch.now { "NOW" } else { watch.clock.show(minute) }
  }

  check: Text = if plan.check is :at(minute) { watch.clock.show(minute) } else { "NOW" }
  reading =
    latest(bed.readings).map(last => "{last.temperature} at {watch.clock.show(last.minute)}")
  var until = "-", gallons = "0"
  if plan.watering is some(watering) {
    more = if watering.is_complete { "" } else { "+" }
    until = "{watch.clock.show(watering.until)}{more}"
    gallons = "{round_gallons(watering.gallons).with_commas()}{more}"
  }

  lows: List<Text> = ["{bed.damage}", "{plan.likely_low}", "{plan.cold_low}"]
  [bed.name, start, check, reading else "none"] + lows + [until, gallons]
}

// The estimate isn't good to the gallon, so it isn't shown that way.
fn round_gallons(gallons: Int) -> Int { gallons.round_up(100) }

fn summary(watch: Watch, plans: [Plan]) -> List<Text> {
  shown = List.filled_by(plans.size, index => index).filter(index => watch.shows(index))
  starts = shown.filter_map(index => (try plans[index].start_to_make(watch.beds[index]), index))
  checks = shown.map(index => (if plans[index].check is :at(at) { at } else { watch.now }, index))
  waterings = shown.filter_map(index => plans[index].watering)
  gallons = waterings.sum(watering => round_gallons(watering.gallons))
  at_least = if waterings.all(watering => watering.is_complete) { "" } else { "at least " }
  var lines: List<Text> = [
    "Next start:   {soonest(watch, starts)}",
    "Next check:   {soonest(watch, checks)}",
    "Likely water: {at_least}{gallons.with_commas()} gallons",
  ]

  used = shown.filter_map(index => watering_so_far(watch.beds[index], watch.now)?.gallons)
  if not used.is_empty() {
    lines.push("Water used:   {used.sum(round_gallons).with_commas()} gallons")
  }

  // The named beds' next check mustn't let the watcher sleep through another bed's trouble.
  wake = checks.map(((at, _)) => at).min() else watch.now
  missed = hidden_deadlines(watch, plans).filter(((at, _)) => at < wake)
  if not missed.is_empty() {
    lines.push("Other beds:   check by {soonest(watch, missed)}")
  }

  lines
}

fn hidden_deadlines(watch: Watch, plans: [Plan]) -> List<(Minute, Int)> {
  watch.hidden.filter_map(index => {
    (bed, plan) = (watch.beds[index], plans[index])
    (try deadline(bed, plan.start_to_make(bed), plan.check, watch.now), index)
  })
}

// The first of these times, and the beds that it's for. Each comes with its bed's place.
fn soonest(watch: Watch, times: [(Minute, Int)]) -> Text {
  earliest = times.map(((at, _)) => at).min() else return "none expected"
  first = max(earliest, watch.now)
  var names = List<Text>()
  for (at, index) in times {
    if at <= first { names.push(watch.beds[index].name) }
  }

  when: Text = if first == watch.now {
    "now"
  } else {
    "{watch.clock.show(first)}, in {show_span(first - watch.now)}"
  }

  "{when} ({names.join(", ")})"
}
