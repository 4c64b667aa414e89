import time

// Nobody knows where the group lives, so a day has only passed once it's over everywhere, which is
// twelve hours after it ends in UTC.
pub fn is_over_everywhere(day: time.Date, now: Moment) -> Bool { day < time.date(now - 12h) }
