// Today's date, and counting on from a day. Every date in the service is a day at the school.
import error
import settings
import time { Date }
import tzdata
import zone { Zone }
import ./fields { Day }

pub fn zone_from_settings() -> Zone {
  settings.parsed("SCHOOL_ZONE", tzdata.load, "a time zone, such as Australia/Perth")
    else tzdata.load("Australia/Darwin")
    else panic("the built-in zones have Darwin")
}

pub fn today() -> Date { settings.Given<Zone>.get().to_local(Clock.now()).date }

// The day on which something was done, which is today unless the caller says otherwise.
pub fn past_day(given: Day?) -> Date {
  day = given else return today()
  error.check(day <= today(), "that day hasn't come yet", code: "future_day")
  day
}

pub fn days_after(day: Date, days: Int) -> Date {
  claim time.days_between(day, result) == days

  day.plus_days(days) else panic("days come in with years to spare on both sides")
}
