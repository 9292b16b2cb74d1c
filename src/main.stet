// reelcut REELS ORDERS [--crib CRIB] [--fitted FITTED]
//
// Reads the files, batches the wires, simulates the shift and prints its report.
import cli
import io
import system
import batching/batches { make_batches }
import loading/csv_file { InvalidSheet }
import loading/sheets { read_crib, read_fitted, read_reels, read_wires }
import machines/settings { Positive, Settings, WorkTime }
import machines/shift { run_shift }
import reporting/report { report }
import shop/fitted { Fitted }
import shop/timeline { skips_in }
import shop/wires { Millimeters }

// Batches a day's wire orders, and simulates cutting them on machines that share a rack of reels.
data Options {
  reels: cli.File,  // CSV with reel, color, gauge, length_mm
  // CSV with order, color, gauge, length_mm, left_applicator, right_applicator and maybe quantity
  orders: cli.File,
  crib: cli.File?,  // CSV with applicator, count: plan with only the applicators that it lists
  // CSV with machine, left_applicator, right_applicator: what's on as the shift begins
  fitted: cli.File?,
  machines: Positive = 3,            // how many machines run side by side
  lead_in: Millimeters = 150,        // millimeters fed each time that a reel is pulled
  feed_speed: Positive = 2000,       // millimeters fed each second
  cut_time: WorkTime = 500ms,        // time to cut and crimp a wire once it's fed
  reel_change: WorkTime = 45s,       // time to pull a reel
  applicator_change: WorkTime = 2m,  // time to change one applicator
}

Options is cli.Cli {
  reels as "REELS", orders as "ORDERS", crib as "--crib CRIB", fitted as "--fitted FITTED"
}

fn Options.settings(self) -> Settings {
  Settings {
    machines: @machines,
    lead_in: @lead_in,
    feed_speed: @feed_speed,
    cut_time: @cut_time,
    reel_change: @reel_change,
    applicator_change: @applicator_change,
  }
}

// Each case holds the message for the user.
type Failure = bad_input(Text) | lost_output(Text)

fn load<T: Owned>(file: cli.File, parse: fn(Str) -> T fails InvalidSheet) -> T {
  text = io.read_text(file.path()) catch e { fail Failure.bad_input(e.unquoted()) }
  parse(text) catch e { fail Failure.bad_input("{file.text()}: {e.message}") }
}

// Returns whether every wire was cut.
fn dispatch(options: Options) -> Bool {
  claim if succeeds {
    last run_shift returned outcome
      and result
        == (outcome.shortages.is_empty()
          and outcome.timelines.all(timeline => skips_in(timeline.events).is_empty()))
  }

  claim if succeeds { io.with_stdout returned _ }  // None of the report was lost.

  // Neither the time of day nor chance can change the report.
  claim never uses Clock
  claim never uses Random

  reels = load(options.reels, read_reels)
  batches = make_batches(load(options.orders, read_wires))
  maybe_owned = if options.crib is some(file) { some(load(file, read_crib)) } else { none }
  fitted = if options.fitted is some(file) {
    load(file, text => read_fitted(text, options.machines, maybe_owned))
  } else {
    Fitted()
  }

  outcome = run_shift(reels, batches, options.settings(), maybe_owned, fitted)
  io.with_stdout(print => print(report(outcome, batches))) catch e {
    fail Failure.lost_output("the report is incomplete: {e}")
  }

  outcome.skipped().is_empty() and outcome.shortages.is_empty()
}

fn report_error(exit_code: u8, message: Str) -> u8 {
  io.report(exit_code, "reelcut: {system.unquoted_line(message)}")
}

fn main() -> u8 {
  claim if dispatch returned true { result == 0 }
  claim if dispatch returned false { result == 1 }

  // A bad file or a lost report never passes for a finished plan. cli.report gives 0 for --help.
  claim if result <= 1 { dispatch returned _ or cli.report called }

  options = cli.read<Options>("reelcut", reject_repeats: true) catch e { return cli.report(e) }
  is_complete = dispatch(options) catch failure {
    return match failure {
      :bad_input(message) => report_error(2, message)
      :lost_output(message) => report_error(3, message)
    }
  }

  if is_complete { 0 } else { 1 }
}
