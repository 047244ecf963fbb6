// A team's days, which begin at midnight in its own time zone.
import tzdata

pub type ZoneName = Text where tzdata.load(it) is not none, "must be a zone such as Europe/Paris"

// A century is more than anyone needs, and keeps sums of days far from overflow.
pub type Days = Int where 1 <= it <= 36_500
