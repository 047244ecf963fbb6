// A team's days, which begin at midnight in its own time zone.
import time { Date }
import tzdata
import zone

pub type ZoneName = Text where tzdata.load(it) is not none, "must be a zone such as Europe/Paris"

// A century is more than anyone needs, and keeps sums of days far from overflow.
pub type Days = Int where 1 <= it <= 36_500

// A moment on a team's calendar: the number of its day, and how long since that day began. Unlike a
// wall clock, it keeps going forward when the clocks go back.
pub data TeamTime { day: Int, elapsed_ms: Size }
pub TeamTime is Ordered

pub fn start_of(date: Date) -> TeamTime { TeamTime { day: date.day_number(), elapsed_ms: 0 } }

// The start of the day that's `days` after this one.
pub fn TeamTime.days_later(self, days: Days) -> TeamTime {
  TeamTime { day: @day + days, elapsed_ms: 0 }
}

pub fn TeamTime.date(self) -> Date { Date.from_day_number(@day) }

pub type Calendar { zone: zone.Zone }

pub fn Calendar.new(name: ZoneName) -> Calendar {
  Calendar { zone: tzdata.load(name) else panic("a ZoneName is in the database") }
}

pub fn Calendar.date(self, moment: Moment) -> Date { @zone.to_local(moment).date }

pub fn Calendar.time(self, moment: Moment) -> TeamTime {
  date = @date(moment)
  TeamTime { day: date.day_number(), elapsed_ms: (moment - @zone.start_of_day(date)).ms() }
}

pub fn Calendar.moment(self, at: TeamTime) -> Moment {
  @zone.start_of_day(at.date()) + Duration.from_ms(at.elapsed_ms)
}
