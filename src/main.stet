import cli
import io
import system
import zone
import ./entries { Mistake }
import ./named_beds { Selection, UnknownBed, select_beds }
import ./night_file { Now, Watch, read_watch }
import ./nights { NightCount }
import ./plan { plan_beds }
import ./report { Report, report, watch_is_over }
import ./rules { is_priming, is_stale }
import ./urgent { asks }
import ./wall_clock { BadTime }

// Tells a frost watcher when to check each cranberry bed, and when to start and stop its pump.
// Exits with 1 if there's something to do right now.
data Options {
  file: cli.FileOrDash,       // the night's forecast, beds and readings
  now: Text?,                 // plan from this time of the night, and not from the clock's
  beds: List<Text>,           // show only this bed, and any danger to the others
  nights: NightCount = 4096,  // how many nights to simulate for each bed
}

Options is cli.Cli { file as "FILE", now as "--now HH:MM", beds as "--bed NAME" }

table Exit      | code: u8 {
  nothing_to_do | 0
  act_now       | 1
  bad_input     | 2
  output_lost   | 3
}

fn load(options: Options) -> (Watch, Selection) {
  text = io.reader_or_stdin(options.file.path()).read_all().into_text()
    else fail Mistake { line: none, message: "it isn't UTF-8 text" }
  now: Now = if options.now is some(word) { :given(word) } else { :actual(Clock.now()) }
  watch = read_watch(text, zone.local(system.time_zone()), now)
  selection = select_beds(watch.beds, options.beds)
  (watch, selection)
}

pub fn advise(watch: Watch, selection: Selection, count: NightCount) -> Report {
  spec is_over = watch.now > watch.forecast.sunrise + 180
  claim if is_over {
    result.needs_action and result.text.starts_with("CHECK NOW")
  } else {
    result.tells_of(watch, selection, plan_beds(watch.forecast, watch.beds, count, watch.now))
  }

  // Whatever the simulation says, nobody is left to sleep on a stale reading, or while a bed is as
  // cold as its buds can stand and its pump is off.
  claim is_over or every bed in watch.beds {
    if is_stale(bed, watch.now) { result.needs_action and asks(result.text, :check_now, bed) }
  }

  claim is_over or every bed in watch.beds {
    if bed.started is none
        and bed.reads_at_most(bed.damage)
        and (every reading in bed.readings { reading.minute <= watch.now }) {
      result.needs_action and asks(result.text, :start_now, bed)
    }
  }

  // Starting the pump only excuses such a reading if it was taken before the water came on.
  claim every bed in watch.beds {
    if bed.reads_at_most(bed.damage)
        and not is_priming(bed)
        and (every reading in bed.readings { reading.minute <= watch.now }) {
      result.needs_action
    }
  }

  if watch.now > watch.forecast.last_minute() { return watch_is_over(watch) }
  report(watch, selection, plan_beds(watch.forecast, watch.beds, count, watch.now))
}

fn stop(exit: Exit, message: Str) -> u8 {
  io.report(exit.code, "sprinklers: {system.unquoted_line(message)}")
}

fn main() -> u8 {
  // A file that can be read gets advice, and one that can't gets exit code 2.
  claim after load returned _ { advise returned _ }
  claim before advise(given, selected, _) {
    last load returned loaded and identical(given, loaded.0) and identical(selected, loaded.1)
  }

  claim if load failed _ { result == 2 and io.printed() == "" }

  // All of the advice is printed, and the exit code says whether to act, or that output was lost.
  claim every advise returned advised {
    if io.write_stdout failed _ {
      result == 3
    } else {
      io.printed() == advised.text and result == Int(advised.needs_action)
    }
  }

  options = cli.read<Options>("sprinklers") catch e { return cli.report(e) }
  (watch, selection) = load(options) catch e {
    return stop(:bad_input, match e {
      Mistake { line: some(line), message } => "{options.file.text()}:{line}: {message}"
      Mistake { line: none, message } => "{options.file.text()}: {message}"
      BadTime { message } => "--now: {message}"
      UnknownBed { name } => "--bed: no bed is named '{name}'"
      io.Error(failure) => "{failure}"
      zone.UnknownZone(failure) => "{failure}"
    })
  }

  advice = advise(watch, selection, options.nights)
  io.write_stdout(advice.text) catch e { return stop(:output_lost, "the plan was lost: {e}") }
  if advice.needs_action { Exit.act_now.code } else { Exit.nothing_to_do.code }
}
