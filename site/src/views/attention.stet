// The panel that shows while no wave is selected.
import icons { Icon }
import ../rules/findings { Finding }
import ../rules/fleet { Wave }
import ../state/figures
import ../state/waves
import ./words { money }

pub view Attention() {
  found = findings.review(figures.rollout)

  <section class="panel" aria-label="Needs attention">
    <h2>"Needs attention"</h2>
    if found.is_empty() {
      <p class="all-clear">
        <Icon name={icons.shield_check}/>
        "Nothing. No phone goes without updates, and none leaves its contract at a cost."
      </p>
    } else {
      <ul class="findings">
        for index, finding in found key index { <Item finding={finding}/> }
      </ul>
    }
    <p class="part help">
      "Drag beside a department's name to draw a wave. Drag a wave to move it, or its ends to stretch it. "
      "The arrow keys move it by a week, or stretch it with Shift."
    </p>
  </section>
}

view Item(finding: Finding) {
  match finding {
    :stranded(batch, phones, is_next) => <li class="phase-unsupported">
      <Icon name={icons.shield_off}/>
      <p>
        <b>"{phones.with_commas()} × {batch.model} never replaced"</b>
        <small>"{batch.department}, last update {words.date(batch.support_end)}"</small>
      </p>
      if is_next {
        <button
          class="small"
          aria-label="Add wave for {batch.model}"
          on.click={waves.add(batch.department)}
        >
          "Add wave"
        </button>
      }
    </li>
    :short(wave, shortfall) => <WaveItem
      wave={wave}
      verdict="falls short"
      icon={icons.headset}
      class="phase-unsupported"
    >
      {words.shortfall(shortfall)}
    </WaveItem>
    :late(wave, bill) => <WaveItem
      wave={wave}
      verdict="is late"
      icon={icons.clock_alert}
      class="phase-unsupported"
    >
      "{words.phone_days(bill.unsupported_days)} without updates"
    </WaveItem>
    :early(wave, bill) => <WaveItem
      wave={wave}
      verdict="is early"
      icon={icons.receipt}
      class="phase-contract"
    >
      "{money(bill.exit_fees)} in exit fees"
    </WaveItem>
    :over_budget(quarter, excess) => <li class="phase-contract">
      <Icon name={icons.wallet}/>
      <p>
        <b>"{words.quarter(quarter.first)} is over budget"</b><small>"By {money(excess)}"</small>
      </p>
    </li>
  }
}

view WaveItem(wave: Wave, verdict: Str, icon: icons.Drawing, children: view(), ...li) {
  name = figures.plan.wave_name(wave)

  <li ...>
    <Icon name={icon}/>
    <p><b>"{name} {verdict}"</b><small>children()</small></p>
    <button class="small" aria-label="Open {name}" on.click={waves.select(wave.id)}>"Open"</button>
  </li>
}
