// Dates are whole day numbers, counted from 1970-01-01. Only this module knows the calendar.
import time

pub type Day = time.DayNumber

const last_day = 2_932_896  // 9999-12-31

// A number of days that can be added to any Day without overflow.
pub type Period = Int where 0 <= it <= Int.max_value() - last_day, "can't be negative or overflow"

// Reads a date that's written as YYYY-MM-DD.
pub fn parse(text: Str) -> Day? { (try time.Date.parse(text)).day_number() }

// Takes any Int, since a wrong date that has to be reported may be outside the calendar.
pub fn format(day: Int) -> Text {
  if Day.of(day) is some(known) { time.Date.from_day_number(known).text() } else { "day {day}" }
}

// From 1 for Monday to 7 for Sunday, for claims. It carries on past the calendar's ends.
pub spec fn weekday_of(day: Int) -> Int { (day - 4).floor_mod(7) + 1 }

pub proof fn weekdays_are_the_calendars(date: time.Date) {
  claim weekday_of(date.day_number()) == date.weekday()
}

// Returns how many days it is to Monday from a Saturday or Sunday, and 0 for any other day.
pub fn until_weekday(day: Int) -> Int {
  // Day 0 was a Thursday.
  match day.floor_mod(7) {
    2 => 2
    3 => 1
    else => 0
  }
}

expect parse("1970-01-02") == 1 and parse("9999-12-31") == last_day
expect parse("2023-02-29") is none and parse("2027") is none and parse("") is none
expect format(-1) == "1969-12-31" and format(last_day + 1) == "day 2932897"

test "a day that's printed reads back the same" (day: Day) { expect parse(format(day)) == day }

test "the weekends are the calendar's, before 1970 and after" (day: Day) {
  weekday = time.Date.from_day_number(day).weekday()
  expect until_weekday(day) == if weekday > 5 { 8 - weekday } else { 0 }
}

// Reading and printing could agree and both be wrong, so this counts the days without `time`.
test "each date is one day after the one before, through every kind of leap year" {
  var day = -25_567  // 1900-01-01
  for year in 1900..=2100 {
    is_leap = year % 4 == 0 and (year % 100 != 0 or year % 400 == 0)
    for at, length in [31, if is_leap { 29 } else { 28 }, 31, 30, 31, 30, 31, 31, 30, 31, 30, 31] {
      month = "{year}-{(at + 1).zero_pad(2)}"
      for day_of_month in 1..=length {
        date = "{month}-{day_of_month.zero_pad(2)}"
        expect parse(date) == day and format(day) == date
        day += 1
      }

      expect parse("{month}-{length + 1}") is none
    }
  }
}
