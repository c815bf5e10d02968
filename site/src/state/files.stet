// Downloading the plan, and replacing it with another.
import browser
import json
import widgets/toasts
import ../rules/example
import ../rules/plan { Plan }
import ../rules/sheets { Unreadable }
import ./changes
import ./figures
import ./saved
import ./warnings
import ./waves

pub var is_choosing = false
pub var problem: Text? = none

pub fn set_choosing(is_shown: Bool) {
  @is_choosing = is_shown
  @problem = none
}

pub action open(file: File) {
  restart if running

  name = Files.name(file)
  contents = await Files.read_text(file)
  open_contents(name, contents) catch error {
    @problem = "{name} wasn't opened: {error.reason}"
    return
  }

  set_choosing(false)
}

fn open_contents(name: Str, contents: Text?) {
  text = contents else fail Unreadable { reason: "it isn't UTF-8 text" }
  if text.trim().starts_with("\{") {
    next = json.decode<Plan>(text) catch error { fail Unreadable { reason: "{error}" } }
    return replace_plan(next, "Opened {name}.")
  }

  var left_out = List<Text>()
  changes.make(:opened_sheet, news: with_undo("Opened {name}."), (edit it) => {
    it = sheets.with_batches_from(it, text)
    left_out = sheets.columns_left_out(text)
  })

  waves.select(none)
  warnings.of_columns(left_out)
}

pub fn start_empty() {
  replace_plan(example.empty_plan(saved.today), "This plan is empty.")
}

pub fn load_example() {
  replace_plan(example.example_plan(saved.today), "This is the example.")
}

fn replace_plan(next: Plan, news: Str) {
  saved.change((edit it) => it = next)
  waves.select(none)
  toasts.show(with_undo(news))
}

fn with_undo(news: Str) -> Text { "{news} Undo brings back what you had." }

pub fn download_plan() {
  Files.download(File([json.encode(saved.current)], "phone-plan.json"))
}

pub fn download_batches() {
  Files.download(File([sheets.batches_csv(saved.current)], "batches.csv"))
}

pub fn download_handovers() {
  Files.download(File([sheets.handovers_csv(figures.rollout)], "handovers.csv"))
}
