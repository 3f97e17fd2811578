// Days, as they are where the reader is.
import locale
import time

pub var today = local_day(Clock.now())

// A yard's screen may be left open overnight.
task follow_the_clock {
  loop {
    await sleep(1m)
    @today = local_day(Clock.now())
  }
}

fn local_day(now: Moment) -> time.Date { locale.local_date(now) else time.date(now) }

pub fn name(day: time.Date) -> Text {
  if day == @today { return "today" }
  if day.year != @today.year { return locale.date(day) }
  "{locale.weekday_name(day.weekday(), short: true)}, {locale.date(day, :month_and_day)}"
}
