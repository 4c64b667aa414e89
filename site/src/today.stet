// The page's only clock, which keeps up in a tab that's left open.
import locale
import tab
import time

pub var now = read_clock()

// The date where the reader is.
pub live date: time.Date = locale.local_date(@now) else time.date(@now)

fn read_clock() -> Moment { Clock.now() }

// One long sleep until midnight would end late, since timers stop while a device sleeps. A hidden
// tab's may stop too, so this starts again when it's shown.
task keep_time {
  restart on tab.visible

  loop {
    @now = read_clock()
    await sleep(30s)
  }
}
