// Today's date, in the device's time zone.
import locale
import time

pub var today = local_today()

fn local_today() -> time.Date { locale.local_date(Clock.now()) else time.date(Clock.now()) }

// Call this before dating anything, since the day may have changed since the task below last ran.
pub fn check_the_date() { @today = local_today() }

// A page that's left open overnight has to notice the new day, and perhaps a new month's limit.
task follow_the_date {
  loop {
    await sleep(30s)
    check_the_date()
  }
}
