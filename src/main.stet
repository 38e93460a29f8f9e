import cli
import io
import system
import zone
import ./entries { Mistake }
import ./night_file { Now, Watch, read_watch }
import ./nights { NightCount }
import ./plan { plan_beds }
import ./report { Report, report, watch_is_over }
import ./wall_clock { BadTime }

// Tells a frost watcher when to check each cranberry bed, and when to start its pump.
// Exits with 1 if there's something to do right now.
data Options {
  file: cli.FileOrDash,       // the night's forecast, beds and readings
  now: Text?,                 // plan from this time of the night, and not from the clock's
  nights: NightCount = 4096,  // how many nights to simulate for each bed
}

Options is cli.Cli { file as "FILE", now as "--now HH:MM" }

table Exit      | code: u8 {
  nothing_to_do | 0
  act_now       | 1
  bad_input     | 2
  output_lost   | 3
}

fn load(options: Options) -> Watch {
  text = io.reader_or_stdin(options.file.path()).read_all().into_text()
    else fail Mistake { line: none, message: "it isn't UTF-8 text" }
  now: Now = if options.now is some(word) { :given(word) } else { :actual(Clock.now()) }
  read_watch(text, zone.local(system.time_zone()), now)
}

fn advise(watch: Watch, count: NightCount) -> Report {
  if watch.now > watch.forecast.last_minute() { return watch_is_over(watch) }
  report(watch, plan_beds(watch.forecast, watch.beds, count, watch.now))
}

fn stop(exit: Exit, message: Str) -> u8 {
  io.report(exit.code, "sprinklers: {system.unquoted_line(message)}")
}

fn main() -> u8 {
  options = cli.read<Options>("sprinklers") catch e { return cli.report(e) }
  watch = load(options) catch e {
    return stop(:bad_input, match e {
      Mistake { line: some(line), message } => "{options.file.text()}:{line}: {message}"
      Mistake { line: none, message } => "{options.file.text()}: {message}"
      BadTime { message } => "--now: {message}"
      io.Error(failure) => "{failure}"
      zone.UnknownZone(failure) => "{failure}"
    })
  }

  advice = advise(watch, options.nights)
  io.write_stdout(advice.text) catch e { return stop(:output_lost, "the plan was lost: {e}") }
  if advice.needs_action { Exit.act_now.code } else { Exit.nothing_to_do.code }
}
