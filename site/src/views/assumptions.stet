import time
import widgets/dialog
import ../rules/days
import ../rules/fleet { Budget, Currency, DailyLimit, Price, Settings, SpareCount, WipeDays }
import ../state/saved
import ./day_field { DayField, entered_day }

pub view Assumptions(on.close) {
  var first: time.Date? = days.date_of(saved.current.settings.first_day)
  var last: time.Date? = days.date_of(saved.current.settings.last_day)
  var daily_limit: DailyLimit? = saved.current.settings.daily_limit
  var wipe_days: WipeDays? = saved.current.settings.wipe_days
  var spare_target: SpareCount? = saved.current.settings.spare_target
  var daily_risk: Price? = saved.current.settings.daily_risk
  var budget: Budget? = saved.current.settings.quarterly_budget
  var currency = saved.current.settings.currency
  var original = saved.current.settings
  var problem = ""

  // The fields check themselves, so this is none only if the two dates don't make a calendar.
  fn entered() -> Settings? {
    (first_day, last_day) = (try entered_day(@first), try entered_day(@last))
    if not (0 <= last_day - first_day < fleet.max_calendar_days) { return none }
    Settings {
      first_day,
      last_day,
      daily_limit: try @daily_limit,
      wipe_days: try @wipe_days,
      spare_target: try @spare_target,
      daily_risk: try @daily_risk,
      quarterly_budget: @budget,
      currency: @currency,
    }
  }

  fn save() {
    saved.catch_up()
    if saved.current.settings != @original {
      @problem = "These were changed in another tab. Cancel, and open them again."
      return
    }

    settings = entered() else {
      @problem = "The calendar has to end after it starts, and within four years."
      return
    }

    saved.change((edit plan) => plan.set_settings(settings)) catch _ {
      @problem = "That would leave a wave outside the calendar. Move or delete it first."
      return
    }

    on.close()
  }

  <dialog.AlertDialog aria-label="The plan's assumptions" on.close={on.close()}>
    <form class="fields" on.submit={save()}>
      <h2>"Assumptions"</h2>
      <p class="muted">
        "All waves share one help desk, which works from Monday to Friday. "
        "Closures and other limits go in Special days, under the calendar. "
        "A day without updates gets a price only so that it can be weighed against exit fees."
      </p>
      <label>
        "Handovers a day" <input inputmode="numeric" required value={edit @daily_limit}/>
      </label>
      <label>
        "Risk per phone-day" <input inputmode="decimal" required value={edit @daily_risk}/>
      </label>
      <label>
        "Days to wipe a phone" <input inputmode="numeric" required value={edit @wipe_days}/>
      </label>
      <label>
        "Spares wanted" <input inputmode="numeric" required value={edit @spare_target}/>
      </label>
      <label>
        "Quarterly budget" <input inputmode="decimal" placeholder="None" value={edit @budget}/>
      </label>
      <label>
        "Currency"
        <select value={edit @currency}>
          for choice in Currency.all { <option value={choice.name}>{choice.code}</option> }
        </select>
      </label>
      <DayField label="Calendar starts" date={edit @first}/>
      <DayField label="Calendar ends" date={edit @last}/>
      if not @problem.is_empty() { <p class="problem" role="alert">{@problem}</p> }
      <footer class="row">
        <button type="button" class="end" on.click={on.close()}>"Cancel"</button>
        <button class="primary">"Save"</button>
      </footer>
    </form>
  </dialog.AlertDialog>
}
