// The office's calendar. A deadline is a date, which ends at midnight in the office's time zone.
import settings
import time { Date }
import tzdata
import zone { Zone }

pub type Calendar { zone: Zone }

pub fn in_zone(take zone: Zone) -> Calendar { Calendar { zone } }

pub fn from_settings() -> Calendar {
  // Its zone is one that was read from TIME_ZONE.
  claim if succeeds {
    any settings.parsed<Zone>(setting) returned some(named) {
      setting == "TIME_ZONE" and identical(result.zone, named)
    }
  }

  named = settings.parsed("TIME_ZONE", name => tzdata.load(name), "a zone such as America/New_York")
  in_zone(
    named else fail settings.invalid("TIME_ZONE", "is required, such as America/New_York or UTC")
  )
}

// The date at `moment`, by the calendar that `main` read. In a change, call this inside it, or a
// proof of the rules won't know that they use the same calendar.
pub fn date_at(moment: Moment) -> Date { settings.Given<Calendar>.get().zone.to_local(moment).date }

pub fn today() -> Date { date_at(Clock.now()) }
