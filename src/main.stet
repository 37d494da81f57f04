// The gapfill command.
import cli
import io
import system
import ./execution
import ./importing { Importer }
import ./notation { Mistake, format_time, format_value }
import ./parsing { Request, parse_query }
import ./planner
import ./store { StoreError }

// Stores sensor readings, and puts them on a common time grid.
type Command =
  | init(dir: cli.File)  // make an empty store
  // add a CSV of time,series,value, whole or not at all
  | add(dir: cli.File, file: cli.FileOrDash?)
  | query(dir: cli.File, Request)  // print the columns on a grid, as CSV
  | list(dir: cli.File)            // show what each series covers
  | check(dir: cli.File)           // read every table, and name any that's damaged

Command is cli.Cli

const exit_mistake: u8 = 1
const exit_file_error: u8 = 2
const exit_damaged: u8 = 3

fn main() -> u8 {
  command = cli.read<Command>("gapfill") catch e { return cli.report(e) }
  run(command) catch failure {
    match failure {
      Mistake(mistake) => report(exit_mistake, mistake.message)
      io.Error(e) => report(exit_file_error, e.unquoted())
      StoreError(e) => report_store_error(e)
    }
  }
}

fn run(command: Command) -> u8 {
  match command {
    :init(dir) => store.create(dir.path())
    :add(dir, file) => add(dir.path(), file?.path())
    :query(dir, request) => query(dir.path(), request)
    :list(dir) => list(store.open(dir.path()))
    :check(dir) => return check(store.open(dir.path()))
  }

  0
}

fn add(dir: Path, file: Path?) {
  var importer = Importer.new()
  io.reader_or_stdin(file).each_line(line => importer.add_line(line))
  batch = importer.finish()
  count = batch.map((_, readings) => readings.size).sum()
  store.add(dir, batch)
  Console.print("added {count.with_noun("reading", "readings")}")
}

fn query(dir: Path, request: Request) {
  asked = planner.optimize(parse_query(request))
  snapshot = store.open(dir)
  io.with_stdout(write => execution.run(snapshot, asked, write: piece => write(piece)))
}

fn list(snapshot: store.Snapshot) {
  Console.print("series,readings,first,last,lowest,highest")
  for name in snapshot.catalog.series.keys().sorted() {
    total = snapshot.catalog.total_of(name) else panic("a listed series has a table")
    times = "{format_time(total.first)},{format_time(total.last)}"
    values = "{format_value(total.lowest)},{format_value(total.highest)}"
    Console.print("{name},{total.count},{times},{values}")
  }
}

fn check(snapshot: store.Snapshot) -> u8 {
  var exit_code: u8 = 0
  for name, summaries in snapshot.catalog.series {
    for summary in summaries {
      _ = snapshot.read(summary) catch StoreError(e) {
        times = "{format_time(summary.first)} to {format_time(summary.last)}"
        exit_code = report(exit_damaged, "{e.message()}: it has {name} from {times}")
      }
    }
  }

  if exit_code == 0 { Console.print("ok") }
  exit_code
}

fn report_store_error(e: StoreError) -> u8 {
  report(if e is :damaged(_) { exit_damaged } else { exit_file_error }, e.message())
}

fn report(exit_code: u8, message: Str) -> u8 {
  io.report(exit_code, "gapfill: {system.unquoted_line(message)}")
}
