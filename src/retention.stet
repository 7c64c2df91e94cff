// Retention periods: how long an item is kept when no hold covers it.
import time { Date }
import ./stamp { Stamp }

pub type PeriodName = Text where 1 <= it.size <= 100

// The upper limit is the length of the calendar, which makes a period permanent.
pub type Months = Int where 0 <= it <= 120_000

pub type Start = last_date | departure

pub data Period { months: Months, counted_from: Start, set: Stamp }

// What a period says, whoever set it and when.
pub data Terms { months: Months, counted_from: Start }

pub fn Period.terms(self) -> Terms { Terms { months: @months, counted_from: @counted_from } }

pub spec fn Period.is_over(self, last_date: Date, departed_on: Date, today: Date) -> Bool {
  start = if @counted_from is :departure { departed_on } else { last_date }
  start.plus_months(@months) is some(last_day) and last_day < today
}

// Returns the day after the period's last day, or none if the calendar ends first.
pub fn Period.erasable_from(self, last_date: Date, departed_on: Date) -> Date? {
  claim every today: Date {
    (result is some(day) and day <= today) == @is_over(last_date, departed_on, today)
  }

  start = match @counted_from {
    :last_date => last_date
    :departure => departed_on
  }

  (try start.plus_months(@months)).plus_days(1)
}
