// The strip in which a department's waves lie.
import ../rules/fleet { Wave }
import ../state/figures
import ./rows { During }
import ./words

pub view Track(department: Str) {
  <div class="track">
    for index, wave in figures.plan.waves {
      if wave.department != department { continue }
      <Bar wave={wave} replaced={figures.wave_bills[index].replaced}/>
    }
  </div>
}

view Bar(wave: Wave, replaced: Int) {
  name = figures.plan.wave_name(wave)

  <During
    span={wave.span}
    class="wave"
    class.short={replaced < wave.size}
    role="img"
    aria-label={name}
    data-tip="{words.dates(wave.span)}: {replaced} of {words.phones(wave.size)}"
  >
    <span class="count">
      if replaced < wave.size { "{replaced}/{wave.size}" } else { "{replaced}" }
    </span>
  </During>
}
