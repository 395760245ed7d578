import ./term { read_term }

// Days are counted from Tuesday 8 September 2026, through a season that ends in July.
type Day = Int where 0 <= it < 300
type Weeks = Int where 1 <= it <= 4

type Written =
  | single(Day)
  | weekly(Day, Weeks)
  | weekly_but(Day, Weeks, excepted: u8)
  | not_on(u8)
  | half_term(u8)

fn date(day: Int) -> Date { calendar.shift(Date { year: 2026, month: 9, day: 8 }, day) }

fn weekly_line(first: Int, weeks: Int) -> Text {
  "Weekly, {calendar.with_year(date(first))} to {calendar.with_year(date(first + 7 * weeks))}"
}

// What's taken away is picked from what's listed, and its year is left for the page to work out.
test "a season's lines, in any order, give the dates that are listed and not ruled out" (
  lines: List<Written>,
) {
  var listed: List<Int> = [0], ruled_out = List<Int>(), text = ""
  for line in lines {
    match line {
      :single(day) => listed.push(day)
      :weekly(first, weeks) | :weekly_but(first, weeks, _) => for week in 0..=weeks {
        listed.push(first + 7 * week)
      }
      else => continue
    }
  }

  for line in lines {
    match line {
      :single(day) => text += calendar.with_year(date(day))
      :weekly(first, weeks) => text += weekly_line(first, weeks)
      :weekly_but(first, weeks, pick) => {
        day = listed[pick % listed.size]
        text += "{weekly_line(first, weeks)} (not {calendar.with_year(date(day))})"
        ruled_out.push(day)
      }
      :not_on(pick) => {
        day = listed[pick % listed.size]
        text += "Not {calendar.short_date(date(day))}"
        ruled_out.push(day)
      }
      :half_term(pick) => {
        day = listed[pick % listed.size]
        text += "Half term: {calendar.short_date(date(day - 1))} - {calendar.short_date(date(day + 3))}"
        for lost in day - 1..=day + 3 { ruled_out.push(lost) }
      }
    }

    text += "\n"
  }

  kept = List.filled_by(365, day => day).filter(day => listed.has(day) and not ruled_out.has(day))
  expect read_term(text + "8 Sep 2026", :day_first, date(0)).days() == kept.map(date)
}

test "a repeating line gives each of its weekdays, in each of its weeks" (
  is_chosen: [Bool; 7],
  weeks: Weeks,
) {
  if not is_chosen.has(true) { return }
  chosen = List.filled_by(7, at => at).filter(at => is_chosen[at])
  names = chosen.map(at => "{calendar.weekday_names[at]}s").join(each(", ", " and ", " & ", "/"))
  (opening, step) = each(("", 1), ("Alternate ", 2), ("Fortnightly on ", 2))

  // Day 6 is a Monday.
  (first, last) = (calendar.with_year(date(6)), calendar.with_year(date(5 + 7 * weeks)))
  range = each("{first} to {last}", "{first} through {last}", "between {first} and {last}")
  term = read_term("{opening}{names}, {range}", :day_first, date(0))
  kept = List.filled_by(7 * weeks, at => at).filter(at => is_chosen[at % 7] and at / 7 % step == 0)
  expect term.days() == kept.map(at => date(6 + at))
  expect term.problems.is_empty()
}

test "a season reads the same whichever of its years are written" (length: Day, pick: Day) {
  (last, concert) = (7 + length, pick % (8 + length))
  today = date(each(-60, 0, last / 2))
  written = [0, last, concert].map(day => {
    if each(false, true) { calendar.with_year(date(day)) } else { calendar.short_date(date(day)) }
  })

  text = "Tuesdays, {written[0]} to {written[1]}\n{written[2]} Concert"
  kept = List.filled_by(last + 1, day => day).filter(day => day % 7 == 0 or day == concert)
  expect (text, read_term(text, :day_first, today).days()) == (text, kept.map(date))
}
