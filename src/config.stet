// The operator's settings. README.md describes the file.
import json { Json }
import settings
import time
import tzdata
import zone
import ./calendar { Calendar, Day, WorkingDays }
import ./office { Policy }
import ./request { Terms }

type ZoneName = Text where tzdata.load(it) is not none, "isn't a time zone such as Europe/London"
type Holidays = List<time.Date> where it.size <= 10_000

data ConfigFile is Json {
  statutory_days: WorkingDays,
  extension_days: WorkingDays,
  reminder_days: WorkingDays = 3,
  time_zone: ZoneName,
  holidays: Holidays,
}

pub data Config { policy: Policy, reminder_days: WorkingDays, time_zone: zone.Zone }

pub fn load(path: Path) -> Config {
  file = settings.json_file<ConfigFile>(path)
  Config {
    policy: Policy {
      terms: Terms { statutory_days: file.statutory_days, extension_days: file.extension_days },
      calendar: Calendar { holidays: Set.of(file.holidays.map(date => date.day_number())) },
    },
    reminder_days: file.reminder_days,
    time_zone: tzdata.load(file.time_zone) else panic("a ZoneName is a known zone"),
  }
}

// Returns the date at the office.
pub fn Config.today(self) -> Day { @time_zone.to_local(Clock.now()).date.day_number() }
