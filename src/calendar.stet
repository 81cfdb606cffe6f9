// Every date in the service is a day at the school.
import settings
import time { Date }
import tzdata
import zone { Zone }

pub fn zone_from_settings() -> Zone {
  settings.parsed("SCHOOL_ZONE", tzdata.load, "a time zone, such as Australia/Perth")
    else tzdata.load("Australia/Darwin")
    else panic("the built-in zones have Darwin")
}

pub fn today() -> Date { settings.Given<Zone>.get().to_local(Clock.now()).date }
