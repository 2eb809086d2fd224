import time
import ./calendar { Day }

// A day that notes or a report can name.
pub type CalendarDay = Int where 0 <= it <= calendar.last_day

// Numbers a date such as "1912-06-15", with no help from this program's calendar.
pub fn day(text: Str) -> Day {
  date = time.Date.parse(text) else panic("not a date")
  first = time.Date.of(1, 1, 1) else panic("not a date")
  time.days_between(first, date)
}
