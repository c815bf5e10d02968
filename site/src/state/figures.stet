// Everything that's worked out from the plan.
import ../rules/costs
import ../rules/schedule
import ../rules/spares
import ./gesture
import ./saved
import ./waves

// During a drag, the figures are those that the plan would have if the wave were let go.
pub live plan = saved.current.with_draft(gesture.draft)
pub live settings = saved.current.settings
pub live calendar = @settings.calendar()
pub live rollout = schedule.roll_out(@plan)
pub live total = costs.total(@rollout)
pub live quarters = costs.by_quarter(@rollout)
pub live gain = spares.gain(@rollout)
pub live stock = spares.daily_stock(@rollout)
pub live wave_bills = costs.by_wave(@rollout)
pub live selected_wave = if waves.selected is some(wave) { @plan.wave(wave.id) } else { none }
