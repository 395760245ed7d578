// Arithmetic on dates, and how the page writes them.
import time
import time { Date }

pub const weekday_names: [Str; 7] = [
  "Monday", "Tuesday", "Wednesday", "Thursday", "Friday", "Saturday", "Sunday",
]

// A run of days, which includes both of its ends.
pub data Period { first: Date, last: Date }

pub fn one_day(day: Date) -> Period { Period { first: day, last: day } }

pub fn week_of(day: Date) -> Period {
  Period { first: shift(day, 1 - day.weekday()), last: shift(day, 7 - day.weekday()) }
}

pub fn month_of(day: Date) -> Period {
  Period { first: day.year_month().first_day(), last: day.year_month().last_day() }
}

pub fn Period.has(self, day: Date) -> Bool { @first <= day <= @last }

pub fn Period.is_one_day(self) -> Bool { @first == @last }

pub fn Period.middle(self) -> Date { shift(@first, time.days_between(@first, @last) / 2) }

pub fn is_in_any(periods: [Period], day: Date) -> Bool {
  claim result == covers(periods, day)

  periods.any(period => period.has(day))
}

pub spec fn covers(periods: [Period], day: Date) -> Bool {
  any period in periods { period.first <= day <= period.last }
}

// Today's rehearsal isn't over until tomorrow.
pub fn is_over(day: Date, today: Date) -> Bool { day < today }

pub fn shift(day: Date, days: Int) -> Date {
  day.plus_days(days) else panic("the dates that are read are far from the calendar's ends")
}

pub fn days_apart(a: Date, b: Date) -> Int { time.days_between(a, b).abs() }

// Western Easter Sunday, by the anonymous Gregorian algorithm.
pub fn easter(year: Int) -> Date {
  (cycle, century, in_century) = (year % 19, year / 100, year % 100)
  moon_drift = (century - (century + 8) / 25 + 1) / 3
  to_full_moon = (19 * cycle + century - century / 4 - moon_drift + 15) % 30
  to_sunday = (32 + 2 * (century % 4) + 2 * (in_century / 4) - to_full_moon - in_century % 4) % 7
  weeks_back = (cycle + 11 * to_full_moon + 22 * to_sunday) / 451
  offset = to_full_moon + to_sunday - 7 * weeks_back + 114
  Date.of(year, offset / 31, offset % 31 + 1) else panic("Easter is in March or April")
}

pub fn short_month(day: Date) -> Text { time.month_names[day.month - 1].first_bytes(3) }

// As in "9 Feb".
pub fn short_date(day: Date) -> Text { "{day.day} {short_month(day)}" }

// As in "Tue 9 Feb".
pub fn with_weekday(day: Date) -> Text {
  "{weekday_names[day.weekday() - 1].first_bytes(3)} {short_date(day)}"
}

// As in "9 Feb 2027".
pub fn with_year(day: Date) -> Text { "{short_date(day)} {day.year}" }

// As in "2, 9 Feb; 2 Mar", which is how the page lists a singer's dates.
pub fn dates_by_month(days: [Date]) -> Text { date_list(days, between_months: "; ") }

// As in "2, 9 Feb, 2 Mar", for dates that are in order.
pub fn date_list(days: [Date], between_months: Str = ", ") -> Text {
  months = days.chunks_by(day => (day.year, day.month))
  months
    .map(month => "{month.map(day => "{day.day}").join(", ")} {short_month(month[0])}")
    .join(between_months)
}

expect [2008, 2025, 2027, 2038].map(year => with_year(easter(year))).join(", ")
  == "23 Mar 2008, 20 Apr 2025, 28 Mar 2027, 25 Apr 2038"
