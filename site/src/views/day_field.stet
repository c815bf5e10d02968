import time
import ../rules/days { EnteredDay }

// The form that this is in can't be sent until it has a date that `entered_day` accepts.
pub view DayField(label: Str, edit date: time.Date?) {
  <label>
    {label} <input type="date" required min="2000-01-01" max="2099-12-31" value={edit @date}/>
  </label>
}

pub fn entered_day(date: time.Date?) -> EnteredDay? { EnteredDay.of((try date).day_number()) }
