// The handovers as the help desk reads them.
import csv
import fields
import time
import ./costs
import ./days
import ./fleet { Money }
import ./rollout { Rollout }
import ./spares

pub data HandoverRow {
  number: Int,
  date: time.Date,
  wave: Text,
  model: Text,
  phones: Int,
  exit_fees: Money,
  spares: Int,
  spare_from: time.Date?,
  spare_until: time.Date?,
}

pub HandoverRow is fields.Fields
pub HandoverRow is csv.Csv

pub fn handover_rows(rollout: Rollout) -> List<HandoverRow> {
  plan = rollout.plan
  names = plan.waves.map(wave => plan.wave_name(wave))
  List.filled_by(rollout.handovers.size, index => {
    handover = rollout.handovers[index]
    batch = plan.batches[handover.batch]
    lot = spares.lot_from(plan, handover)
    HandoverRow {
      number: index + 1,
      date: days.date_of(handover.day),
      wave: names[handover.wave],
      model: batch.model,
      phones: handover.count,
      exit_fees: costs.exit_fee(batch, handover.day) * handover.count,
      spares: lot?.count else 0,
      spare_from: lot.map(it => days.date_of(it.stay.first)),
      spare_until: lot.map(it => days.date_of(it.stay.last)),
    }
  })
}
