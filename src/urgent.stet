// The lines at the top of a report, which send the watcher to a bed now.
import printf
import ./bed { Bed }
import ./check { Reason }
import ./named_beds { Selection }
import ./night_file { Watch }
import ./plan { Plan }
import ./units { Reading }
import ./wall_clock { show_span }

// The lines come in this order.
pub table Action | words: Str {
  start_now      | "START NOW"
  check_pump     | "CHECK PUMP"
  check_now      | "CHECK NOW"
  stop_now       | "STOP NOW"
}

// Whether a line begins with this action and the bed's name, as in "START NOW  North: ".
pub spec fn asks(text: [u8], action: Action, bed: Bed) -> Bool {
  opaque
  words = match action {
    :start_now => "START NOW"
    :check_pump => "CHECK PUMP"
    :check_now => "CHECK NOW"
    :stop_now => "STOP NOW"
  }

  shown_name(bed) is some(name) and text.contains("\n" + words + "  " + name + ": ")
}

// Only claims use this.
fn shown_name(bed: Bed) -> Text? { printf.replace_control_chars(bed.name) }

// Whether the watcher has to be told to do this for the bed at `place`. A hidden bed's stop is left
// out, and so is its check if that's a routine one, which it never is for a bed that's down to
// damage.
pub spec fn must_tell(
  action: Action,
  watch: Watch,
  selection: Selection,
  plan: Plan,
  place: Int,
) -> Bool {
  bed = watch.beds.get(place) else return false
  is_hidden = selection.hidden.has(place)
  match action {
    :start_now => bed.started is none and plan.start is some(start) and start <= watch.now
    :check_pump => plan.pump_alarm is not none
    :check_now => plan.check is :now(reason)
      and (not is_hidden or reason is not :due or bed.reads_at_most(bed.damage))
    :stop_now => plan.stop is not none and not is_hidden
  }
}

// `plans` has one for each of the watch's beds. A newline comes before each line.
pub fn urgent_lines(watch: Watch, selection: Selection, plans: [Plan]) -> Text {
  require plans.size == watch.beds.size

  claim result.is_empty() == every action in Action.all {
    every place, plan in plans { not must_tell(action, watch, selection, plan, place) }
  }

  claim every action in Action.all {
    every place, plan in plans {
      if must_tell(action, watch, selection, plan, place) {
        asks(result, action, watch.beds[place])
      }
    }
  }

  var lines = ""
  for action in Action.all {
    for place, plan in plans {
      bed = watch.beds[place]
      if selection.keeps_line(action, place, bed, plan)
          and reason_for(action, watch, bed, plan) is some(reason) {
        add_line(edit lines, action, bed, reason)
      }
    }
  }

  lines
}

// Why the bed's plan calls for this action, or none if it doesn't.
fn reason_for(action: Action, watch: Watch, bed: Bed, plan: Plan) -> Text? {
  match action {
    :start_now => {
      start = try plan.start_to_make(bed)
      if start <= watch.now { "its start was due at {watch.clock.show(start)}" } else { none }
    }
    :check_pump => "it read {describe(watch, try plan.pump_alarm)} under the sprinklers"
    :check_now => if plan.check is :now(reason) { explain(watch, reason) } else { none }
    :stop_now => "it read {describe(watch, try plan.stop)}, and needs no more water"
  }
}

fn add_line(edit lines: Text, action: Action, bed: Bed, reason: Str) {
  claim asks(lines, action, bed), not lines.is_empty()
  claim (old lines).is_prefix_of(lines)

  lines.add("\n{action.words}  {printf.replace_control_chars(bed.name)}: ")
  lines.add("{printf.replace_control_chars(reason)}.")
}

fn explain(watch: Watch, reason: Reason) -> Text {
  match reason {
    :unmatched(reading) =>
      "no simulated night matches {describe(watch, reading)}. Correct it, or widen the forecast"
    :stale(reading) => "its last reading is stale ({show_span(watch.now - reading.minute)} old)"
    :no_reading => "it has no reading yet"
    :due => "its next reading is due"
  }
}

fn describe(watch: Watch, reading: Reading) -> Text {
  "{reading.temperature}°F at {watch.clock.show(reading.minute)}"
}
