// The office's calendar. A deadline is a date, which ends at midnight in the office's time zone.
import settings
import time { Date }
import tzdata
import zone { Zone }

pub type Calendar { zone: Zone }

pub fn from_settings() -> Calendar {
  named = settings.parsed("TIME_ZONE", name => tzdata.load(name), "a zone such as America/New_York")
  Calendar { zone: named else Zone.new_utc() }
}

pub fn Calendar.date_at(self, moment: Moment) -> Date { @zone.to_local(moment).date }

// The calendar that `main` read.
pub fn of_office() -> Frozen<Calendar> { settings.Given<Calendar>.get() }

pub fn today() -> Date { of_office().date_at(Clock.now()) }
