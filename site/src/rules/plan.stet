// A plan is everything that's saved. All the figures are worked out from it.
import json { Json }
import unicode
import ./days { Day, Span }
import ./fleet { Batch, Name, Settings, Wave }
import ./special_days { Entry }

pub table Refusal  | reason: Str {
  outside_calendar | "A wave can't reach outside the calendar."
  overlap          | "A department can only have one wave at a time."
  no_department    | "That department has no phones."
}

// A saved plan or a file that breaks one of these claims isn't read.
pub type Plan {
  pub readonly settings: Settings,
  pub readonly batches: List<Batch>,
  pub readonly waves: List<Wave>,
  pub readonly special_days: List<Entry> = [],
}
  claim every wave in @waves { @settings.calendar().covers(wave.span) }
  // allow(slow-guard): A fleet has hundreds of batches at most, and its waves are drawn by hand.
  claim every wave in @waves { @batches.any(batch => batch.department == wave.department) }
  // allow(slow-guard): There are few waves.
  claim every i, a in @waves {
    every j, b in @waves { i == j or (a.id != b.id and not a.clashes_with(b)) }
  }
  // allow(slow-guard): There are few batches.
  claim every i, a in @batches {
    every j, b in @batches { i == j or a.id != b.id }
  }
  // allow(slow-guard): There are few special days.
  claim every entry in @special_days { has_phones_to_affect(entry, @batches) }
  // allow(slow-guard): There are few special days.
  claim every i, a in @special_days {
    every j, b in @special_days { i == j or a.id != b.id }
  }

pub Plan is Json

// The rules about waves, without the helpers that the code shares with Plan's claims.
pub proof fn waves_take_turns_in_the_calendar(plan: Plan, day: Day) {
  claim every i, a in plan.waves {
    if a.span.first <= day <= a.span.last {
      plan.settings.first_day <= day <= plan.settings.last_day and every j, b in plan.waves {
        i == j or a.department != b.department or day < b.span.first or day > b.span.last
      }
    }
  }
}

pub fn Plan.new(settings: Settings) -> Plan { Plan { settings, batches: [], waves: [] } }

// Departments are in the order in which their first batches were added.
pub fn Plan.departments(self) -> List<Text> {
  var names = List<Text>()
  for batch in @batches {
    if not names.has(batch.department) { names.push(batch.department) }
  }

  names
}

pub fn Plan.wave(self, id: Int) -> Wave? { @waves.first_where(wave => wave.id == id) }

// A department's waves, in order of time.
pub fn Plan.waves_of(self, department: Str) -> List<Wave> {
  @waves.filter(wave => wave.department == department).sorted_by(wave => wave.span.first)
}

// The dates on which a department has no wave, in order. `ignoring` is the id of a wave that
// doesn't count.
pub fn Plan.gaps(self, department: Str, ignoring: Int? = none) -> List<Span> {
  calendar = @settings.calendar()
  var found = List<Span>(), first = calendar.first
  for wave in @waves_of(department) {
    if wave.id == ignoring { continue }
    if calendar.part(first, wave.span.first - 1) is some(gap) { found.push(gap) }
    first = wave.span.last + 1
  }

  if calendar.part(first, calendar.last) is some(gap) { found.push(gap) }
  found
}

// A wave is known by its department and its place there, as in "Sales wave 2".
pub fn Plan.wave_name(self, wave: Wave) -> Text {
  earlier = @waves_of(wave.department).count(other => other.span.first < wave.span.first)
  "{wave.department} wave {earlier + 1}"
}

// How many handovers the help desk can manage on a day.
pub fn Plan.limit_on(self, day: Day) -> Int {
  claim if not days.is_monday_to_friday(day) {
    result == 0
  } else {
    result == (special_days.lowest_limit(@special_days, day) else @settings.daily_limit)
  }

  if not days.is_weekday(day) { return 0 }
  special_days.lowest_limit(@special_days, day) else @settings.daily_limit
}

// The days of a span on which a department can have handovers.
pub fn Plan.working_days(self, department: Str, span: Span) -> List<Day> {
  claim result.size
    == special_days.count_working_days(@special_days, department, span.first, span.last)
  claim every day in result { span.first <= day <= span.last }

  var found = List<Day>()
  for day in span.first..=span.last {
    if special_days.is_working_day(@special_days, department, day) { found.push(day) }
  }

  found
}

// The handovers that a wave needs on its busiest days. It's none if it has no working day.
pub fn Plan.daily_need(self, wave: Wave) -> Int? {
  working_days = @working_days(wave.department, wave.span).size
  if working_days > 0 { wave.size.ceil_div(working_days) } else { none }
}

pub fn Plan.new_wave_id(self) -> Int {
  claim every wave in @waves { wave.id != result }

  unused_id(@waves.map(wave => wave.id))
}

pub fn Plan.new_batch_id(self) -> Int {
  claim every batch in @batches { batch.id != result }

  unused_id(@batches.map(batch => batch.id))
}

pub fn Plan.new_entry_id(self) -> Int {
  claim every entry in @special_days { entry.id != result }

  unused_id(@special_days.map(entry => entry.id))
}

// A file's ids can be any numbers, so there may be none after the largest.
fn unused_id(ids: [Int]) -> Int {
  var id: Int = ids.size + 1
  while ids.has(id) { id += 1 }
  id
}

pub fn Plan.set_settings(edit self, settings: Settings) {
  claim if fails { identical(self, old self) } else { @settings == settings }
  claim @waves == old @waves and @batches == old @batches and @special_days == old @special_days

  if not @waves.all(wave => settings.calendar().covers(wave.span)) { fail Refusal.outside_calendar }
  @settings = settings
}

// Adds a wave, or replaces the one that has its id.
pub fn Plan.put_wave(edit self, wave: Wave) {
  claim if fails { identical(self, old self) } else { @waves.has(wave) }
  claim every it in old @waves { it.id == wave.id or @waves.has(it) }

  // Any wave that fits is accepted.
  claim succeeds
    == (@settings.first_day <= wave.span.first
      and wave.span.last <= @settings.last_day
      and (any batch in old @batches { batch.department == wave.department })
      and every other in old @waves { other.id == wave.id or not other.clashes_with(wave) })

  if not @settings.calendar().covers(wave.span) { fail Refusal.outside_calendar }
  if not @batches.any(batch => batch.department == wave.department) { fail Refusal.no_department }
  if @waves.any(other => other.id != wave.id and other.clashes_with(wave)) { fail Refusal.overlap }

  match @waves.find_where(other => other.id == wave.id) {
    some(index) => @waves[index] = wave
    none => @waves.push(wave)
  }
}

// The plan as it would be with a wave that the page has placed, which always fits unless the plan
// has changed since.
pub fn Plan.with_draft(self, draft: Wave?) -> Plan {
  var next = self
  next.put_wave(draft else return self) catch _ { return self }
  next
}

pub fn Plan.remove_wave(edit self, id: Int) {
  claim every it in old @waves { @waves.has(it) == (it.id != id) }

  @waves.retain(wave => wave.id != id)
}

pub fn Plan.remove_waves_not_begun(edit self, today: Day) {
  @waves.retain(wave => wave.has_begun(today))
}

// Adds an entry, or replaces the one that has its id. No wave moves or changes its size.
pub fn Plan.put_entry(edit self, entry: Entry) {
  claim if fails { identical(self, old self) } else { @special_days.has(entry) }
  claim every it in old @special_days { it.id == entry.id or @special_days.has(it) }
  claim @waves == old @waves and @batches == old @batches and @settings == old @settings
  claim fails == (entry.effect is :freeze(name) and every it in @batches { it.department != name })

  if not has_phones_to_affect(entry, @batches) { fail Refusal.no_department }
  match @special_days.find_where(other => other.id == entry.id) {
    some(index) => @special_days[index] = entry
    none => @special_days.push(entry)
  }
}

pub fn Plan.remove_entry(edit self, id: Int) {
  claim every it in old @special_days { @special_days.has(it) == (it.id != id) }
  claim @waves == old @waves and @batches == old @batches and @settings == old @settings

  @special_days.retain(entry => entry.id != id)
}

// Adds a batch, or replaces the one that has its id.
pub fn Plan.put_batch(edit self, entered: Batch) {
  // Its phones go in as they were entered, and no other batch is added, lost or changed.
  claim any it in @batches {
    it == Batch { ..entered, department: it.department }
      and unicode.name_key(it.department) == unicode.name_key(entered.department)
  }

  claim have_same_others(old @batches, @batches, entered.id)

  // A department's waves follow its last batch, unless that joins one with waves of its own.
  claim keeps_waves(old @waves, @waves, @batches)
  claim every home in @batches {
    if home.id == entered.id and every it in old @waves { it.department != home.department } {
      every it in old @waves {
        @waves.has(it) or @waves.has(Wave { ..it, department: home.department })
      }
    }
  }

  // So do its freezes.
  claim keeps_entries(old @special_days, @special_days, @batches)
  claim every home in @batches {
    if home.id == entered.id and every it in old @waves { it.department != home.department } {
      every it in old @special_days {
        @special_days.has(it) or @special_days.has(Entry { ..it, effect: :freeze(home.department) })
      }
    }
  }

  batch = Batch {
    ..entered,
    department: @known_spelling(entered.department, ignoring: entered.id) else entered.department,
  }

  index = @batches.find_where(other => other.id == batch.id) else return @batches.push(batch)

  // A department is renamed a batch at a time, so its waves and freezes follow the last one.
  former = copy @batches[index].department
  is_rename = @batches.all(other => other.id == batch.id or other.department != former)
    and @waves.all(wave => wave.department != batch.department)
  if is_rename {
    @waves = @waves.map(wave => if wave.department == former {
      Wave { ..wave, department: batch.department }
    } else {
      wave
    })

    @special_days = @special_days.map(entry => if entry.freezes(former) {
      Entry { ..entry, effect: :freeze(batch.department) }
    } else {
      entry
    })
  }

  @batches[index] = batch
  @waves = waves_with_phones(@waves, @batches)
  @special_days = entries_with_phones(@special_days, @batches)
}

// A department's waves and freezes go with its last batch.
pub fn Plan.remove_batch(edit self, id: Int) {
  claim every it in @batches { it.id != id }
  claim have_same_others(old @batches, @batches, id)
  claim keeps_waves(old @waves, @waves, @batches)
  claim keeps_entries(old @special_days, @special_days, @batches)

  @batches.retain(batch => batch.id != id)
  @waves = waves_with_phones(@waves, @batches)
  @special_days = entries_with_phones(@special_days, @batches)
}

spec fn have_same_others(a: [Batch], b: [Batch], id: Int) -> Bool {
  (every it in a { it.id == id or b.has(it) }) and (every it in b { it.id == id or a.has(it) })
}

// A wave stays as it was for as long as its department has phones.
spec fn keeps_waves(before: [Wave], after: [Wave], batches: [Batch]) -> Bool {
  every wave in before {
    after.has(wave) or every it in batches { it.department != wave.department }
  }
}

// A desk limit always stays, and a freeze does for as long as its department has phones.
spec fn keeps_entries(before: [Entry], after: [Entry], batches: [Batch]) -> Bool {
  every entry in before {
    after.has(entry)
      or (entry.effect is :freeze(name) and every it in batches { it.department != name })
  }
}

// Someone who types "sales" means the department that's already there as "Sales". `ignoring` is the
// id of a batch whose spelling doesn't count.
pub fn Plan.known_spelling(self, department: Str, ignoring: Int? = none) -> Name? {
  name_key = unicode.name_key(department)
  for other in @batches {
    if other.id != ignoring and unicode.name_key(other.department) == name_key {
      return other.department
    }
  }

  none
}

fn waves_with_phones(waves: [Wave], batches: [Batch]) -> List<Wave> {
  waves.filter(wave => batches.any(batch => batch.department == wave.department))
}

fn entries_with_phones(entries: [Entry], batches: [Batch]) -> List<Entry> {
  entries.filter(entry => has_phones_to_affect(entry, batches))
}

// A desk limit needs no department.
fn has_phones_to_affect(entry: Entry, batches: [Batch]) -> Bool {
  entry.effect is :desk_limit(_) or batches.any(batch => entry.freezes(batch.department))
}
