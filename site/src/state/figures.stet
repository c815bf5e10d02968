// Everything that's worked out from the plan.
import ../rules/costs
import ../rules/schedule
import ../rules/spares
import ./saved

pub live plan = saved.plan
pub live settings = saved.plan.settings
pub live calendar = @settings.calendar()
pub live rollout = schedule.roll_out(@plan)
pub live total = costs.total(@rollout)
pub live quarters = costs.by_quarter(@rollout)
pub live lots = spares.lots(@rollout)

// The spares in the pool on each day of the calendar.
pub live stock =
  List.filled_by(@calendar.length(), i => spares.stock_on(@lots, @calendar.first + i))

pub live wave_bills = costs.by_wave(@rollout)
