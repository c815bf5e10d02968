// The handovers as the help desk reads them.
import csv
import fields
import time
import ./costs
import ./days
import ./fleet { Money }
import ./plan { Plan }
import ./rollout { Handover, Rollout }
import ./spares

pub data HandoverRow {
  number: Int,
  date: time.Date,
  wave: Text,
  model: Text,
  phones: Int,
  exit_fees: Money,
  spares: Int,
  spare_from: time.Date?,
  spare_until: time.Date?,
}

pub HandoverRow is fields.Fields
pub HandoverRow is csv.Csv

pub fn handover_rows(rollout: Rollout) -> List<HandoverRow> {
  claim result.size == rollout.handovers.size
  claim every index, row in result {
    rollout.handovers.get(index) is some(it) and describes(row, rollout.plan, it)
  }

  plan = rollout.plan
  names = plan.waves.map(wave => plan.wave_name(wave))
  List.filled_by(rollout.handovers.size, index => {
    handover = rollout.handovers[index]
    batch = plan.batches[handover.batch]
    lot = spares.lot_from(plan, handover)
    HandoverRow {
      number: index + 1,
      date: days.date_of(handover.day),
      wave: names[handover.wave],
      model: batch.model,
      phones: handover.count,
      exit_fees: costs.exit_fee(batch, handover.day) * handover.count,
      spares: lot?.count else 0,
      spare_from: lot.map(it => days.date_of(it.stay.first)),
      spare_until: lot.map(it => days.date_of(it.stay.last)),
    }
  })
}

spec fn describes(row: HandoverRow, plan: Plan, handover: Handover) -> Bool {
  batch = plan.batches.get(handover.batch) else return false
  fee = batch.monthly_fee.units * days.months_left(handover.day, batch.contract_end)
  has_its_stay = match (row.spare_from, row.spare_until) {
    (some(from), some(until)) => row.spares > 0
      and time.epoch_day(from) - handover.day == plan.settings.wipe_days
      and time.epoch_day(until) == batch.support_end
    (none, none) => row.spares == 0
    else => false
  }

  time.epoch_day(row.date) == handover.day
    and row.phones == handover.count
    and row.exit_fees.units == fee * handover.count
    and row.spares == spares.spares_from(plan, handover)
    and has_its_stay
}
