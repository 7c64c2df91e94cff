fn erasable(months: Months, counted_from: Start, last_date: Str) -> Text {
  period = Period { months, counted_from, set: Stamp { at: Moment.epoch(), by: "cora" } }
  day = period.erasable_from(date(last_date), date("2027-03-01")) else return "never"
  "{day}"
}

fn date(text: Str) -> Date { Date.parse(text) else panic("that's a date") }

expect erasable(84, :last_date, "2020-06-15") == "2027-06-16"
expect erasable(0, :last_date, "2020-12-31") == "2021-01-01"
expect erasable(12, :last_date, "2024-02-29") == "2025-03-01"
expect erasable(3, :departure, "2001-01-01") == "2027-06-02"
expect erasable(0, :last_date, "9999-12-31") == "never"
expect erasable(120_000, :last_date, "0000-01-01") == "never"
