// The observatory's calendar, which is the same wherever a person's device is.
import time

// Argentina is three hours behind UTC all year.
pub fn day_of(moment: Moment) -> time.Date { time.date(moment - 3h) }

// A mistyped year would otherwise hold a tank, and never show as overdue.
pub const most_days_ahead = 90
