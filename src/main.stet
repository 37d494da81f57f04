// The gapfill command.
import cli
import io
import system
import zone { Zone }
import ./execution
import ./explaining
import ./importing
import ./meaning { mean_the_same }
import ./notation { Mistake, format_time, format_value, parse_zone }
import ./parsing { Request, parse_query }
import ./planner
import ./store { StoreError }
import ./summarizing

// Stores sensor readings, and puts them on a common time grid.
data Options {
  zone: Text?,  // read times that have no offset, and print all times, in a zone like Europe/Warsaw
  command: Command,
}

type Command =
  | init(dir: cli.File)  // make an empty store
  // add a CSV of time,series,value, whole or not at all
  | add(dir: cli.File, file: cli.FileOrDash?)
  | query(dir: cli.File, Request)    // print the columns on a grid, as CSV
  | explain(dir: cli.File, Request)  // show what a query would read
  | list(dir: cli.File)              // show what each series covers
  | check(dir: cli.File)             // read every table, and name any that's damaged

Options is cli.Cli { zone as "--zone ZONE", command as "COMMAND" }

const exit_mistake: u8 = 1
const exit_file_error: u8 = 2
const exit_damaged: u8 = 3

// Only `init` and `add` change any file, so no new command can go around their claims.
claim never uses files except [files.read, io.Folder.lock, store.create, store.add]

fn main() -> u8 {
  options = cli.read<Options>("gapfill") catch e { return cli.report(e) }
  run(options) catch failure {
    match failure {
      Mistake(mistake) => report(exit_mistake, mistake.message)
      io.Error(e) => report(exit_file_error, e.unquoted())
      StoreError(e) => report_store_error(e)
    }
  }
}

fn run(options: Options) -> u8 {
  // A plain print can't fail, so losing one would end the program as if it had crashed.
  claim never uses Console except [io.with_stdout, io.write_stdout]

  // No other command changes a file by calling these.
  claim if options.command is not :init(_) { store.create never called }
  claim if options.command is not :add(_, _) { store.add never called }

  local = options.zone.map(name => parse_zone(name))
  match options.command {
    :init(dir) => store.create(dir.path())
    :add(dir, file) => add(dir.path(), file?.path(), local)
    :query(dir, request) => query(dir.path(), request, local)
    :explain(dir, request) => explain(dir.path(), request, local)
    :list(dir) => list(store.open(dir.path()), local)
    :check(dir) => return check(store.open(dir.path()), local)
  }

  0
}

fn add(dir: Path, file: Path?, local: Zone?) {
  var input = io.reader_or_stdin(file)
  incoming = importing.read_csv(local, () => input.next())
  count = incoming.map((_, readings) => readings.size).sum()
  store.add(dir, incoming)
  print("added {count.with_noun("reading", "readings")}")
}

fn query(dir: Path, request: Request, local: Zone?) {
  claim before execution.run(_, planned, _, _, _) {
    last parse_query(_, _) returned :plain(asked) and mean_the_same(asked, planned)
  }

  // A summary is run just as it was asked for, so no --while is ever moved.
  claim before summarizing.run(_, planned, _, _, _) {
    last parse_query(_, _) returned :summary(asked) and planned == asked
  }

  parsed = parse_query(request, local)
  snapshot = store.open(dir)
  io.with_stdout(write => match parsed {
    :plain(asked) =>
      execution.run(snapshot, planner.optimize(asked), local, write: piece => write(piece))
    :summary(asked) => summarizing.run(snapshot, asked, local, write: piece => write(piece))
  })
}

fn explain(dir: Path, request: Request, local: Zone?) {
  parsed = parse_query(request, local)
  snapshot = store.open(dir)
  io.write_stdout(match parsed {
    :plain(asked) => explaining.explain_plain(snapshot, planner.optimize(asked), local)
    :summary(asked) => explaining.explain_summary(snapshot, asked, local)
  })
}

fn list(snapshot: store.Snapshot, local: Zone?) {
  print("series,readings,first,last,lowest,highest")
  for name in snapshot.catalog.series.keys().sorted() {
    total = snapshot.catalog.total_of(name) else panic("a listed series has a table")
    times = "{format_time(total.first, local)},{format_time(total.last, local)}"
    values = "{format_value(total.lowest)},{format_value(total.highest)}"
    print("{name},{total.count},{times},{values}")
  }
}

fn check(snapshot: store.Snapshot, local: Zone?) -> u8 {
  // It only passes a store if it has read every table.
  claim if succeeds and result == 0 {
    every _, infos in snapshot.catalog.series {
      every info in infos {
        any store.Snapshot.read(_, opened) returned _ { opened == info }
      }
    }
  }

  var exit_code: u8 = 0
  for name, infos in snapshot.catalog.series {
    for info in infos {
      _ = snapshot.read(info) catch StoreError(e) {
        times = "{format_time(info.first, local)} to {format_time(info.last, local)}"
        exit_code = report(exit_damaged, "{e.message()}: it has {name} from {times}")
      }
    }
  }

  if exit_code == 0 { print("ok") }
  exit_code
}

fn print(line: Str) { io.with_stdout(write => write("{line}\n")) }

fn report_store_error(e: StoreError) -> u8 {
  report(if e is :damaged(_) { exit_damaged } else { exit_file_error }, e.message())
}

fn report(exit_code: u8, message: Str) -> u8 {
  io.report(exit_code, "gapfill: {system.unquoted_line(message)}")
}
