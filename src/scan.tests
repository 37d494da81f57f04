import io
import system { FakeDisk }
import ./conditions { Condition }
import ./filling { Fill }
import ./grid { Points }
import ./planner
import ./sample_stores { store_of }

with Fs, Disk, FileInfo, FileControl = FakeDisk.new()

type SmallTime = Int where -20 <= it <= 20
type Small = Int where 1 <= it <= 8

test "a seek finds what a search of every reading does" (
  times: List<SmallTime>,
  first: SmallTime,
  step: Small,
  count: Small,
  limit: Small,
) {
  all = (times + [0]).sorted().map(time => Reading { time, value: time % 3 })
  column = Column { name: "air", series: "air", fill: :linear(limit) }
  needs = planner.needs(column, Points { step, first: first / step, count })
  visible = all.filter(reading => needs.times.earliest <= reading.time <= needs.times.latest)
  expect find_neighbors(store_of(all, capacity: 2), column, needs) == List.filled_by(count, at => {
    time = (first / step + at) * step
    Neighbors {
      before: visible.last_where(reading => reading.time <= time),
      after: visible.first_where(reading => reading.time > time),
    }
  })
}

test "only the tables beside the points are opened" {
  // Table n has readings at 20n - 20 and 20n - 10, and the points are at 55 and 110.
  snapshot = store_of(List.filled_by(20, at => Reading { time: 10 * at, value: at }), capacity: 2)
  for id in [1, 2, 5, 8, 9, 10] { io.remove("farm/tables/{id.zero_pad(8)}.table") }
  column = Column { name: "air", series: "air", fill: each(Fill.hold(1000), :linear(1000)) }
  found =
    find_neighbors(snapshot, column, planner.needs(column, Points { step: 55, first: 1, count: 2 }))
  expect found.map(neighbors => neighbors.before?.time) == [50, 110]
}

test "a seek crosses tables with nothing to keep, and skips those that the catalog rules out" {
  values = [5, 5, 0, 9, 0, 0, 0, 9, 0, 9, 0, 9, 5, 5]
  snapshot = store_of(
    List.filled_by(values.size, time => Reading { time, value: values[time] }),
    capacity: 2,
  )
  io.remove("farm/tables/00000003.table")
  keep: List<Condition> = [Condition { comparison: :equal, bound: 5 }]
  column = Column { name: "air", series: "air", keep, fill: :linear(100) }
  needs = planner.needs(column, Points { step: 1, first: each(1..12), count: 1 })
  expect find_neighbors(snapshot, column, needs)
    == [Neighbors { before: Reading { time: 1, value: 5 }, after: Reading { time: 12, value: 5 } }]
}
