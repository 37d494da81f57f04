// Commands that are interrupted, or that run at the same time as others.
import tasks
import server/scenarios {
  CommandResult, check_all_or_nothing, check_concurrent, main_host, run_command, write_file,
}
import ../main { printed, refused, with_store }
import ./damage { vent_at, with_lost_vent }
import ./samples { morning }

const reads: List<Text> = ["list farm", "check farm"]

table Concurrent | arguments: Str {
  correct        | "add farm correction.csv"
  extend         | "add farm later.csv"
  init           | "init farm"
  check          | "check farm"
  query          | "query farm --from 2027-01-07T06:10:00Z --to 2027-01-07T06:15:00Z --every 1m humidity vent"
}

test "whatever fails, a file is added whole or not at all" with scenarios {
  with_store(morning, () => check_all_or_nothing("add farm correction.csv", reads: reads))
}

test "whatever fails, a store can still be made" with scenarios {
  with_store(morning, () => check_all_or_nothing("init shed", reads: ["check shed"]))
}

test "whatever fails, readings around a lost table are added whole or not at all" with scenarios {
  with_lost_vent(() => {
    check_all_or_nothing("add farm around.csv", reads: reads + [vent_at("04"), vent_at("07")])
  })
}

test "two commands at once act as if one ran after the other" (
  first: Concurrent,
  second: Concurrent,
) with scenarios {
  with_store(morning, () => check_concurrent(first.arguments, second.arguments, reads: reads))
}

test "two commands at once beside a lost table act as if one ran after the other" (
  other: Concurrent,
) with scenarios {
  with_lost_vent(() => check_concurrent("add farm around.csv", other.arguments, reads: reads))
}

test "a store that's being made isn't called damaged" with scenarios {
  with_store(morning, () => {
    write_file("shed/notes.txt", "")
    check_concurrent("check shed", "init shed", reads: ["check shed"])
  })
}

test "a reader that races with the first writers sees no store or a sound one" with scenarios {
  with_store(morning, () => {
    // An init that was killed may have left the second of these.
    folder = each("shed", "shed/tables")
    main_host().edit_disk(disk => disk.folders[folder] = true)
    no_store = refused(2, "there's no store in that folder. To make one, run gapfill init")
    simulate(only: [], () => {
      _ = tasks.map([true, false], is_writer => if is_writer {
        expect run_command("init shed") == CommandResult {}
        expect run_command("add shed later.csv") == printed(["added 2 readings"])
      } else {
        for _ in 0..3 {
          expect [no_store, printed(["ok"])].has(run_command("check shed"))
        }
      })
    })
  })
}
