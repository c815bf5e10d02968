// The day on which the phones are counted. It's today until someone chooses another.
import ../rules/days { Day }
import ./saved

var chosen: Day? = none

pub live day: Day = (@chosen else saved.today).clamp(
  saved.current.settings.first_day, saved.current.settings.last_day,
)

pub fn move_to(target: Day) { @chosen = target }
