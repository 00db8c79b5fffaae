// signloop preview MALL [--date DAY]
// signloop prepare MALL OUT [--date DAY]
// signloop outlook MALL [--date DAY] [--until DAY]
import cli
import io
import time { Date }
import ./admission { Unplaced }
import ./folders
import ./input { Invalid }
import ./outlook { Outlook }
import ./outlook_report
import ./period { Period }
import ./plan { Plan }
import ./report
import ./source

claim never uses files except [files.read, folders.take_over, folders.replace_all]

// Nothing is removed from or copied to a folder that wasn't found to be ours.
claim before folders.replace_all(_, mall, out) { folders.take_over(out, mall) returned _ }

// Arranges notices and advertisements for screens that play a folder in filename order. MALL is a
// folder with screens.csv, shops.csv, notices.csv, bookings.csv and clips/.
data Options { command: Command }

type Command =
  | preview(mall: cli.File, When)  // show each screen's loop, and what couldn't be placed
  | prepare(mall: cli.File, out: cli.File, When)  // also replace the folders in OUT/screens
  | outlook(mall: cli.File, Range)  // show who's placed on the days ahead, if every clip arrives

data When {
  date: Date?,  // the day on which the loops will play, if it isn't today in Tokyo
}

data Range {
  date: Date?,   // the first day, if it isn't today in Tokyo
  until: Date?,  // the last day, if it isn't the last that's booked
}

Options is cli.Cli { command as "COMMAND" }
When is cli.Cli { date as "--date YYYY-MM-DD" }
Range is cli.Cli { date as "--date YYYY-MM-DD", until as "--until YYYY-MM-DD" }

table Exit      | code: u8 {
  all_placed    | 0
  some_unplaced | 1
  missing_clips | 1
  bad_input     | 2
  no_loops      | 2
  write_failed  | 3
}

// Japan has no daylight saving time.
fn today_in_tokyo() -> Date { time.date(Clock.now() + 9h) }

fn make_plan(folder: Path, day: Date) -> Plan {
  mall = source.read_mall(folder, day)
  Plan(mall, day, source.usable_clips(folder, mall.items.filter(item => item.is_due_on(day))))
}

fn show(plan: Plan) -> Exit {
  Console.print(report.preview(plan).trim_end())
  if plan.unplaced.is_empty() { :all_placed } else { :some_unplaced }
}

fn preview(folder: Path, day: Date) -> Exit {
  claim never uses files except [files.read]

  show(make_plan(folder, day))
}

// It prints last, so that a closed pipe can't stop the folders from being replaced.
fn prepare(folder: Path, out: Path, date: Date?) -> Exit {
  claim before folders.replace_all(made, _, _) {
    any today_in_tokyo() returned today { made.day >= today }
  }

  // The sheets and the date are read in this run's turn, so it can't undo a run with newer ones.
  claim before source.read_mall(_, _) { io.lock returned _ }
  claim before today_in_tokyo() { io.lock returned _ }

  lock = folders.take_over(out, folder) catch io.Error(e) { return report_unfinished(e) }
  today = today_in_tokyo()
  day = date else today
  if day < today {
    fail Invalid { problems: ["{day} is over in Tokyo, so its clips may have expired"] }
  }

  plan = make_plan(folder, day)
  folders.replace_all(plan, folder, out) catch io.Error(e) { return report_unfinished(e) }
  _ = take lock

  exit = show(plan)
  Console.print("Prepared the folders for {plan.loops.size.with_noun("screen", "screens")}.")
  exit
}

fn look_ahead(folder: Path, first: Date, until: Date?) -> Exit {
  claim never uses files except [files.read]

  if until is some(day) and day < first {
    fail Invalid { problems: ["--until {day} is before the first day, {first}"] }
  }

  mall = source.read_mall(folder, first)
  range = Period { first, last: until else mall.last_booked_day() else first }
  ahead = Outlook(mall, range, source.usable_clips(folder, range.rows_as_needed(mall)))
  Console.print(outlook_report.describe(ahead).trim_end())
  if not ahead.always_has_loops() { return :no_loops }
  if not ahead.places_all_in_full() { return :some_unplaced }
  if ahead.missing_clips.is_empty() { :all_placed } else { :missing_clips }
}

fn run(command: Command) -> Exit {
  match command {
    :preview(mall, when) => preview(mall.path(), when.date else today_in_tokyo())
    :prepare(mall, out, when) => prepare(mall.path(), out.path(), when.date)
    :outlook(mall, range) => look_ahead(mall.path(), range.date else today_in_tokyo(), range.until)
  }
}

fn report_unfinished(error: io.Error) -> Exit {
  complain(:write_failed, ["couldn't finish replacing the folders: {error.unquoted()}"])
}

fn complain(exit: Exit, messages: [Text]) -> Exit {
  for message in messages { io.print_error("signloop: {message}") }
  exit
}

fn main() -> u8 {
  options = cli.read<Options>("signloop") catch e { return cli.report(e) }
  exit = run(options.command) catch failure {
    match failure {
      Invalid(invalid) => complain(:bad_input, invalid.problems)
      Unplaced(notice) => complain(:no_loops, [report.explain(notice)])
      io.Error(e) => complain(:bad_input, [e.unquoted()])
    }
  }

  exit.code
}
