// The panel for the wave that's selected.
import icons { Icon }
import time
import ../rules/days { Span }
import ../rules/fleet { Count, Wave }
import ../rules/outcome { Pick }
import ../state/figures
import ../state/saved
import ../state/waves
import ./early_or_late { EarlyOrLate }
import ./words { money }

pub view Inspector(wave: Wave) {
  picks = outcome.picks(figures.rollout, wave)

  <section class="panel inspector" aria-label="Selected wave">
    <header>
      <h2>{figures.plan.wave_name(wave)}</h2>
      <button
        class="ghost icon small"
        aria-label="Delete wave"
        data-tip="Delete wave"
        on.click={waves.remove(wave.id)}
      >
        <Icon name={icons.trash_2}/>
      </button>
      <button class="ghost icon small" aria-label="Close" on.click={waves.select(none)}>
        <Icon name={icons.x}/>
      </button>
    </header>
    <WaveForm wave={wave}/>
    <Pace wave={wave}/>
    if not picks.is_empty() {
      <div class="part">
        <h3>"Phones picked, most urgent first"</h3>
        <ol class="picks">
          for pick in picks key pick.batch.id { <Picked pick={pick}/> }
        </ol>
      </div>
    }
    if waves.selected is some(saved_wave) { <EarlyOrLate wave={saved_wave}/> }
  </section>
}

// The fields wait for Apply, since a date passes through other dates as it's typed.
view WaveForm(wave: Wave) {
  var first: time.Date? = none
  var last: time.Date? = none
  var size: Count? = none
  var is_backward = false

  task follow_wave {
    restart on wave

    @first = days.date_of(wave.span.first)
    @last = days.date_of(wave.span.last)
    @size = wave.size
    @is_backward = false
  }

  fn apply() {
    (some(from), some(to), some(count)) = (@first, @last, @size) else return
    @is_backward = to < from
    if @is_backward { return }
    waves.put(Wave {
      ..wave,
      size: count,
      span: Span { first: from.day_number(), last: to.day_number() },
    })
  }

  <form class="fields" on.submit={apply()}>
    <label>"First day" <input type="date" required value={edit @first}/></label>
    <label>"Last day" <input type="date" required value={edit @last}/></label>
    <label>"Phones to replace" <input inputmode="numeric" required value={edit @size}/></label>
    <button>"Apply"</button>
    if @is_backward {
      <p class="problem" role="alert">"The last day is before the first."</p>
    }
  </form>
}

view Pace(wave: Wave) {
  limits =
    figures.plan.working_days(wave.department, wave.span).map(it => figures.plan.limit_on(it))

  if (figures.plan.daily_need(wave), limits.min(), limits.max())
      is (some(need), some(least), some(most)) {
    <p class="pace muted">
      "Up to {need} a day over {limits.size.with_noun("working day", "working days")}. "
      "The desk manages {least}" if most > least { " to {most}" } " a day across all waves."
    </p>
  }
  if outcome.shortfall(figures.rollout, wave) is some(shortfall) {
    <div class="shortfall" role="status">
      <p>{words.shortfall(shortfall)}</p>
      if shortfall.needs_days() and not wave.has_begun(saved.today) {
        <button class="small" on.click={waves.stretch_to_fit(wave)}>"Stretch to fit"</button>
      }
    </div>
  }
}

view Picked(pick: Pick) {
  bill = pick.bill

  <li>
    <strong>"{bill.replaced.with_commas()} × {pick.batch.model}"</strong>
    <span class="muted">{words.dates(pick.dates)}</span>
    <small>"Contract ends {words.date(pick.batch.contract_end)}"</small>
    if bill.exit_fees > 0 {
      <b class="early">"{money(bill.exit_fees)} in fees"</b>
    } else {
      <small>"No fees"</small>
    }
    <small>"Last update {words.date(pick.batch.support_end)}"</small>
    if bill.unsupported_days > 0 {
      <b class="late">{words.phone_days(bill.unsupported_days)}</b>
    } else {
      <small>"In time"</small>
    }
  </li>
}
