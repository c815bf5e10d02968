import test_tabs { BrowserTab, css }
import ../pages { open_with }
import ../rules/fixtures { cupboard_plan, freeze, limit, small_plan, special_plan, with_entries }

with test_tabs

fn style_of(tab: BrowserTab, selector: Str) -> Text {
  tab.attribute(css(selector), "style") else ""
}

// The calendar has 181 days. Christmas has its first 3, and Stocktaking its last 10.
test "limits are marked across the sheet, and a freeze only in its department's lane" {
  tab = open_with(special_plan())
  expect style_of(tab, ".sheet > .layer .mark-closed").contains("1.657%")
  expect style_of(tab, ".sheet > .layer .mark-changed").contains("17.127%")
  expect style_of(tab, "[aria-label=Depot] .band").contains("5.525%")
  expect style_of(tab, "[aria-label=Sales] .band").contains("55.801%")
  expect tab.count(css(".band")) == 4
}

test "a closure cuts a changed limit's mark in two, and an entry off the calendar has none" {
  tab = open_with(with_entries(small_plan(), [
    limit(0, "2027-02-03", "2027-02-03"),
    limit(6, "2027-02-01", "2027-02-05"),
    limit(0, "2026-12-24", "2026-12-31"),
    freeze("Sales", "2027-07-01", "2027-07-31"),
  ]))
  expect tab.count(css(".band.mark-changed")) == 2 and tab.count(css(".band")) == 3
  expect tab.texts(css(".entry small")) == ["6 a day", "Closed"]
}

test "a limit is marked across the rows, but not through the names of months and quarters" {
  entry = limit(each(2, 0), "2027-07-26", "2027-08-27", name: "Summer leave")
  tab = open_with(with_entries(cupboard_plan(), [entry]))
  tab.resize(each(1440, 390), 900)
  band = tab.bounding_box(css(".band"))
  names = tab.bounding_boxes(css(".axis .month, .axis .quarter"))
  expect names.size == 16 and not names.any(it => it.overlaps(band))

  (august, sheet) = (tab.bounding_box(css(".month", text: "Aug")), tab.bounding_box(css(".sheet")))
  expect band.x < august.x + august.width / 2.0 < band.x + band.width
  expect band.y <= tab.bounding_box(css(".lane")).y
  expect (band.y + band.height - sheet.y - sheet.height).abs() < 0.5
}

test "on a phone, each entry's name is in sight and opens its form" {
  tab = open_with(special_plan())
  tab.resize(390, 800)
  expect tab.texts(css(".entry span")) == ["Trade fair", "Stocktaking", "Christmas", "Training"]
  expect tab.texts(css(".entry small")) == ["Frozen", "Frozen", "Closed", "1 a day"]
  expect tab.bounding_boxes(css(".entry span")).all(it => it.x >= 0.0 and it.x + it.width <= 390.0)
  tab.click(css(".entry span", text: "Stocktaking"))
  expect tab.value("Department") == "Depot" and tab.value("Last day") == "2027-07-09"
}
