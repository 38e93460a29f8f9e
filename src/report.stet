// Puts the plans into words for the watcher.
import printf
import unicode
import ./bed { Bed, latest }
import ./check { Reason, deadline }
import ./night_file { Watch }
import ./plan { Plan }
import ./units { Minute, Reading }
import ./water { watering_so_far }

pub data Report { text: Text, needs_action: Bool }

// An old night's plan could say that all is well tonight, so it isn't shown.
pub fn watch_is_over(watch: Watch) -> Report {
  claim result.needs_action, result.text.starts_with("CHECK NOW")

  last = watch.forecast.last_minute()
  ended = "{watch.clock.show(last)} on {watch.clock.show_date(last)}"
  text =
    "CHECK NOW  This file is stale, since its watch ended at {ended}. Write tonight's forecast.\n"
  Report { text, needs_action: true }
}

pub spec fn is_start_due(bed: Bed, plan: Plan, now: Minute) -> Bool {
  bed.started is none and plan.start is some(start) and start <= now
}

// A hidden bed's check is left out only if it's a routine one, which a freezing bed's never is.
spec fn is_check_told(bed: Bed, plan: Plan, is_hidden: Bool) -> Bool {
  plan.check is :now(reason)
    and (not is_hidden or reason is not :due or bed.reads_at_most(bed.damage))
}

spec fn is_stop_told(plan: Plan, is_hidden: Bool) -> Bool {
  plan.stop is not none and not is_hidden
}

// Whether this report has a line for each start that's due, each pump alarm, and each check and
// stop that's to be told, and needs action just when there is one.
pub spec fn Report.tells_of(self, watch: Watch, plans: [Plan]) -> Bool {
  if plans.size != watch.beds.size { return false }

  is_any_due = any index, plan in plans {
    is_start_due(watch.beds[index], plan, watch.now)
      or plan.pump_alarm is not none
      or is_check_told(watch.beds[index], plan, watch.hidden.has(index))
      or is_stop_told(plan, watch.hidden.has(index))
  }

  @needs_action == is_any_due and every index, plan in plans {
    (bed, is_hidden) = (watch.beds[index], watch.hidden.has(index))
    (if is_start_due(bed, plan, watch.now) { asks(@text, "START NOW", bed) })
      and (if plan.pump_alarm is not none { asks(@text, "CHECK PUMP", bed) })
      and (if is_check_told(bed, plan, is_hidden) { asks(@text, "CHECK NOW", bed) })
      and (if is_stop_told(plan, is_hidden) { asks(@text, "STOP NOW", bed) })
  }
}

// Whether a line begins with this action and the bed's name, as in "START NOW  North: ".
pub spec fn asks(text: [u8], action: [u8], bed: Bed) -> Bool {
  opaque
  shown_name(bed) is some(name) and text.contains("\n" + action + "  " + name + ": ")
}

// Only claims use this.
fn shown_name(bed: Bed) -> Text? { printf.replace_control_chars(bed.name) }

// `plans` has one for each of the watch's beds.
pub fn report(watch: Watch, plans: [Plan]) -> Report {
  require plans.size == watch.beds.size

  claim result.tells_of(watch, plans)

  actions = urgent_actions(watch, plans)
  heading = "{watch.clock.show_date(watch.now)}, {watch.clock.show(watch.now)}\n"
  gap = if actions.is_empty() { "" } else { "\n" }
  details = "{gap}\n{bed_table(watch, plans)}\n{as_lines(summary(watch, plans))}"
  text = "{heading}{actions}{details}"
  prove every index in 0..plans.size { keeps_requests(actions, text, watch.beds[index]) } by {
    requests_are_kept(heading, actions, details, watch.beds[index])
  }

  Report { text, needs_action: not actions.is_empty() }
}

spec fn keeps_requests(part: [u8], whole: [u8], bed: Bed) -> Bool {
  (if asks(part, "START NOW", bed) { asks(whole, "START NOW", bed) })
    and (if asks(part, "CHECK PUMP", bed) { asks(whole, "CHECK PUMP", bed) })
    and (if asks(part, "CHECK NOW", bed) { asks(whole, "CHECK NOW", bed) })
    and (if asks(part, "STOP NOW", bed) { asks(whole, "STOP NOW", bed) })
}

proof fn requests_are_kept(heading: [u8], actions: [u8], details: [u8], bed: Bed) {
  claim keeps_requests(actions, heading + actions + details, bed)
}

fn as_lines(lines: [Text]) -> Text {
  lines.map(line => "{printf.replace_control_chars(line)}\n").join("")
}

fn start_to_make(bed: Bed, plan: Plan) -> Minute? {
  if bed.started is none { plan.start } else { none }
}

// A newline comes before each line. A hidden bed has only those that warn of danger to its buds.
fn urgent_actions(watch: Watch, plans: [Plan]) -> Text {
  require plans.size == watch.beds.size

  claim result.is_empty() == every index, plan in plans {
    not is_start_due(watch.beds[index], plan, watch.now)
      and plan.pump_alarm is none
      and not is_check_told(watch.beds[index], plan, watch.hidden.has(index))
      and not is_stop_told(plan, watch.hidden.has(index))
  }

  claim every index, plan in plans {
    if is_start_due(watch.beds[index], plan, watch.now) {
      asks(result, "START NOW", watch.beds[index])
    }
  }

  claim every index, plan in plans {
    if plan.pump_alarm is not none { asks(result, "CHECK PUMP", watch.beds[index]) }
  }

  claim every index, plan in plans {
    if is_check_told(watch.beds[index], plan, watch.hidden.has(index)) {
      asks(result, "CHECK NOW", watch.beds[index])
    }
  }

  claim every index, plan in plans {
    if is_stop_told(plan, watch.hidden.has(index)) { asks(result, "STOP NOW", watch.beds[index]) }
  }

  var starts = "", pumps = "", checks = "", stops = ""
  for index, plan in plans {
    invariant every done in 0..index {
      if is_start_due(watch.beds[done], plans[done], watch.now) {
        asks(starts, "START NOW", watch.beds[done])
      }
    }

    invariant every done in 0..index {
      if plans[done].pump_alarm is not none { asks(pumps, "CHECK PUMP", watch.beds[done]) }
    }

    invariant every done in 0..index {
      if is_check_told(watch.beds[done], plans[done], watch.hidden.has(done)) {
        asks(checks, "CHECK NOW", watch.beds[done])
      }
    }

    invariant every done in 0..index {
      if is_stop_told(plans[done], watch.hidden.has(done)) {
        asks(stops, "STOP NOW", watch.beds[done])
      }
    }

    bed = watch.beds[index]
    if start_to_make(bed, plan) is some(start) and start <= watch.now {
      add_action(edit starts, "START NOW", bed, "its start was due at {watch.clock.show(start)}")
    }

    if plan.pump_alarm is some(reading) {
      reason = "it read {describe(watch, reading)} under the sprinklers"
      add_action(edit pumps, "CHECK PUMP", bed, reason)
    }

    if plan.check is :now(reason)
        and (watch.shows(index) or reason is not :due or bed.is_freezing()) {
      add_action(edit checks, "CHECK NOW", bed, explain(watch, reason))
    }

    if plan.stop is some(reading) and watch.shows(index) {
      reason = "it read {describe(watch, reading)}, and needs no more water"
      add_action(edit stops, "STOP NOW", bed, reason)
    }
  }

  starts + pumps + checks + stops
}

fn add_action(edit lines: Text, action: Str, bed: Bed, reason: Str) {
  claim asks(lines, action, bed), not lines.is_empty()
  claim (old lines).is_prefix_of(lines)

  lines.add("\n{action}  {printf.replace_control_chars(bed.name)}: ")
  lines.add("{printf.replace_control_chars(reason)}.")
}

fn explain(watch: Watch, reason: Reason) -> Text {
  match reason {
    :unmatched(reading) =>
      "no simulated night matches {describe(watch, reading)}. Correct it, or widen the forecast"
    :stale(reading) => "its last reading is stale ({span(watch.now - reading.minute)} old)"
    :no_reading => "it has no reading yet"
    :due => "its next reading is due"
  }
}

fn describe(watch: Watch, reading: Reading) -> Text {
  "{reading.temperature}°F at {watch.clock.show(reading.minute)}"
}

fn span(minutes: Int) -> Text {
  if minutes < 60 { "{minutes} min" } else { "{minutes / 60} h {minutes % 60} min" }
}

fn bed_table(watch: Watch, plans: [Plan]) -> Text {
  var rows: List<List<Text>> = [
    ["", "", "", "Latest", "Damage", "Likely", "1-in-20", "Water", "Likely"],
    ["Bed", "Start", "Check", "reading", "at °F", "low", "low", "until", "gallons"],
  ]

  for index, plan in plans {
    if watch.shows(index) { rows.push(bed_row(watch, watch.beds[index], plan)) }
  }

  unicode.format_table(rows, [:left, :left, :left, :left, :right, :right, :right, :left, :right])
}

fn bed_row(watch: Watch, bed: Bed, plan: Plan) -> List<Text> {
  start: Text = match start_to_make(bed, plan) {
    none => if bed.started is none { "none" } else { "running" }
    some(minute) => if minute <= watch.now { "NOW" } else { watch.clock.show(minute) }
  }

  check: Text = if plan.check is :at(minute) { watch.clock.show(minute) } else { "NOW" }
  reading =
    latest(bed.readings).map(last => "{last.temperature} at {watch.clock.show(last.minute)}")
  var until = "-", gallons = "0"
  if plan.watering is some(watering) {
    more = if watering.is_complete { "" } else { "+" }
    until = "{watch.clock.show(watering.until)}{more}"
    gallons = "{round_gallons(watering.gallons).with_commas()}{more}"
  }

  lows: List<Text> = ["{bed.damage}", "{plan.likely_low}", "{plan.cold_low}"]
  [bed.name, start, check, reading else "none"] + lows + [until, gallons]
}

// The estimate isn't good to the gallon, so it isn't shown that way.
fn round_gallons(gallons: Int) -> Int { gallons.round_up(100) }

fn summary(watch: Watch, plans: [Plan]) -> List<Text> {
  shown = List.filled_by(plans.size, index => index).filter(index => watch.shows(index))
  starts = shown.filter_map(index => (try start_to_make(watch.beds[index], plans[index]), index))
  checks = shown.map(index => (if plans[index].check is :at(at) { at } else { watch.now }, index))
  waterings = shown.filter_map(index => plans[index].watering)
  gallons = waterings.sum(watering => round_gallons(watering.gallons))
  at_least = if waterings.all(watering => watering.is_complete) { "" } else { "at least " }
  var lines: List<Text> = [
    "Next start:   {soonest(watch, starts)}",
    "Next check:   {soonest(watch, checks)}",
    "Likely water: {at_least}{gallons.with_commas()} gallons",
  ]

  used = shown.filter_map(index => watering_so_far(watch.beds[index], watch.now)?.gallons)
  if not used.is_empty() {
    lines.push("Water used:   {used.sum(round_gallons).with_commas()} gallons")
  }

  // The named beds' next check mustn't let the watcher sleep through another bed's trouble.
  wake = checks.map(((at, _)) => at).min() else watch.now
  missed = hidden_deadlines(watch, plans).filter(((at, _)) => at < wake)
  if not missed.is_empty() {
    lines.push("Other beds:   check by {soonest(watch, missed)}")
  }

  lines
}

fn hidden_deadlines(watch: Watch, plans: [Plan]) -> List<(Minute, Int)> {
  watch.hidden.filter_map(index => {
    (bed, plan) = (watch.beds[index], plans[index])
    (try deadline(bed, start_to_make(bed, plan), plan.check, watch.now), index)
  })
}

// The first of these times, and the beds that it's for. Each comes with its bed's place.
fn soonest(watch: Watch, times: [(Minute, Int)]) -> Text {
  earliest = times.map(((at, _)) => at).min() else return "none expected"
  first = max(earliest, watch.now)
  var names = List<Text>()
  for (at, index) in times {
    if at <= first { names.push(watch.beds[index].name) }
  }

  when: Text = if first == watch.now {
    "now"
  } else {
    "{watch.clock.show(first)}, in {span(first - watch.now)}"
  }

  "{when} ({names.join(", ")})"
}
