// The calendar arithmetic behind a month's end.
part of spans

// The next first of the month comes when this month's days have run out.
proof fn the_days_of_a_month(today: Int) {
  spec number = today.floor_mod(days_in_400_years)
  spec date = time.date_of_epoch_day(number)
  spec left = time.month_length(date.year, date.month) - date.day
  claim every later in today + 1..=today + left { day_of_month(later) != 1 }
  claim day_of_month(today + left + 1) == 1

  time.date_round_trip_from_day(number)

  // The 400 years from 1970 end with a whole month, so no month is cut in two.
  last = time.Date { year: 2369, month: 12, day: 31 }
  month_end = time.Date { ..date, day: date.day + left }
  time.epoch_day_is_monotonic(last, month_end)
  prove number + left < days_in_400_years
  prove every later in today + 1..=today + left { day_of_month(later) != 1 } by {
    prove later.floor_mod(days_in_400_years) == number + later - today
  }

  next = if date.month < 12 {
    time.Date { year: date.year, month: date.month + 1, day: 1 }
  } else {
    time.Date { year: date.year + 1, month: 1, day: 1 }
  }

  time.year_length(date.year)
  prove time.epoch_day(next) == number + left + 1
}
