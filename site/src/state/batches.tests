import json
import random
import test_tabs { BrowserTab }
import ../pages {
  choose, delete_batch, drop, edit_batch, fill_in_batch, headline, open_with, stored_plan, warnings,
}
import ../rules/fixtures { day, phones, wave, year_plan }
import ../rules/plan { Plan }
import ../rules/sheets
import ../rules/model { history }

with test_tabs

const elms = phones("Sales", 20, "2027-06-30")
const firs = Batch { ..phones("Sales", 20, "2027-09-30"), model: "Fir" }

// Today is 1 March, so the Elms have been replaced unless the wave is put later.
fn elms_and_firs(first: Str = "2027-02-01", last: Str = "2027-02-05") -> BrowserTab {
  open_with(year_plan([elms, firs], [wave(1, "Sales", first, last, 20)]))
}

fn warning_of(count: Int) -> List<Text> {
  if count == 0 { return [] }
  noun = if count == 1 { "phone" } else { "phones" }
  [
    "That counts {count} more {noun} as replaced before today. Check the waves that have begun, or Undo.",
  ]
}

fn add(tab: BrowserTab, batch: Batch) {
  fill_in_batch(tab, batch)
  tab.click("Save")
}

fn open_sheet(tab: BrowserTab, batches: [Batch]) {
  drop(tab, "fleet.csv", sheets.batches_csv(year_plan(batches, [])))
}

test "deleting a finished batch, by hand or by a sheet, warns that others count as replaced" {
  set_time_limit(2m)
  tab = elms_and_firs()
  if each(true, false) { delete_batch(tab, "Elm") } else { open_sheet(tab, [firs]) }
  expect headline(tab)[0] == "20 of 20"
  expect warnings(tab) == [
    "That counts 20 more phones as replaced before today. Check the waves that have begun, or Undo.",
  ]
  tab.click("Undo")
  expect headline(tab)[0] == "20 of 40"
}

test "adding a more urgent batch warns of the phones that a past wave takes from it" {
  set_time_limit(2m)
  count: fleet.Count = each(8, 1)
  tab = elms_and_firs()
  add(tab, Batch { ..phones("Sales", count, "2027-04-30"), model: "Oak" })
  expect warnings(tab) == warning_of(count)
}

test "making a batch more urgent warns of its gain, though another loses as many" {
  tab = elms_and_firs()
  edit_batch(tab, "Fir", "Last security update", "2027-04-30")
  expect warnings(tab) == warning_of(20)
}

type Harmless = delete_firs | rename | reprice | own_sheet | delete_before_wave

test "a change that counts no more phones as replaced has no warning" {
  set_time_limit(2m)
  step = each(Harmless.all)
  tab = if step == :delete_before_wave {
    elms_and_firs(first: "2027-03-01", last: "2027-03-05")
  } else {
    elms_and_firs()
  }

  match step {
    :delete_firs => delete_batch(tab, "Fir")
    :rename => edit_batch(tab, "Elm", "Model", "Ash")
    :reprice => edit_batch(tab, "Elm", "Price of a new phone", "350")
    :own_sheet => {
      choose(tab, "Download batches as CSV")
      drop(tab, "batches.csv", tab.downloads()[0].text())
      expect tab.is_visible("Opened batches.csv. Undo brings back what you had.")
    }
    :delete_before_wave => delete_batch(tab, "Elm")
  }

  expect warnings(tab).is_empty() and (step == :own_sheet or not tab.is_disabled("Undo"))
}

const teams: List<Text> = ["Sales", "Depot"]
const updates: List<Text> = ["2027-03-31", "2027-06-30", "2027-09-30"]

fn draw_batch(edit rng: random.Rng, model: fleet.Name) -> Batch {
  Batch { ..phones(teams[rng.below(2)], 1 + rng.below(24), updates[rng.below(3)]), model }
}

// One wave is over and two are under way. They want more than the desk has, so a change to one
// department's batches can alter another's past.
fn draw_plan(edit rng: random.Rng) -> Plan {
  batches = [Batch { ..elms, count: 9 }, Batch { ..firs, department: "Depot" }]
  year_plan(batches[..] + [draw_batch(edit rng, "Ash"), draw_batch(edit rng, "Oak")], [
    wave(1, "Sales", "2027-02-01", "2027-02-05", 1 + rng.below(12)),
    wave(2, "Sales", "2027-02-22", "2027-03-05", 20 + rng.below(20)),
    wave(3, "Depot", "2027-02-22", "2027-03-02", 20 + rng.below(20)),
  ])
}

type Edit = add | delete | count | last_update | department | sheet

// The batch of each phone that was replaced before today, by what identifies it in such an edit.
fn replaced_so_far(plan: Plan, kind: Edit) -> List<Text> {
  history(plan, day("2027-03-01")).map(((_, _, index)) => {
    it = plan.batches[index]
    if kind != :sheet { return "{it.id}" }
    "{it.model} {it.department.lower_ascii()} {it.support_end}"
  })
}

test "every kind of change to the batches warns of just the phones that it newly counts" {
  set_time_limit(3m)
  kind = each(Edit.all)
  var rng = random.new(u64(Int(kind))), warned = 0
  tab = elms_and_firs()
  for _ in 0..6 {
    before = draw_plan(edit rng)
    tab.store(:local, "plan", json.encode(before))
    tab.reload()
    (chosen, other) = (before.batches[rng.below(4)], draw_batch(edit rng, "Yew"))
    match kind {
      :add => add(tab, other)
      :delete => delete_batch(tab, chosen.model)
      :count => edit_batch(tab, chosen.model, "Number of phones", "{other.count}")
      :last_update => edit_batch(tab, chosen.model, "Last security update", "2027-01-31")
      :department => edit_batch(tab, chosen.model, "Department", other.department)
      :sheet => {
        // One batch is split in two, another may be dropped, and the rows change places.
        var rows = before.batches[rng.below(2)..] + [Batch { ..chosen, count: other.count }]
        rng.shuffle(edit rows)
        drop(tab, "fleet.csv", sheets.batches_csv(year_plan(rows, [])).replace("Sales", "SALES"))
      }
    }

    var unmatched = replaced_so_far(stored_plan(tab), kind)
    for phone in replaced_so_far(before, kind) {
      unmatched.remove(unmatched.find(phone) else continue)
    }

    expect warnings(tab).filter(it => it.starts_with("That counts")) == warning_of(unmatched.size)
    if not unmatched.is_empty() { warned += 1 }
  }

  expect warned > 0
}
