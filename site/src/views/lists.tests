import test_tabs { css, open_tab }
import ../pages { cells, open_with }
import ../rules/fixtures { day, small_fleet, small_plan, special_plan }
import ../rules/fleet { Settings }

with test_tabs

test "each quarter has its own figures" {
  tab = open_with(small_plan())
  tab.click("Quarters")
  expect cells(tab, 1) == "Q1 2027 | 6 | $2,400 | $80 | $2,480 | 0 | 0"
  expect cells(tab, 2) == "Q2 2027 | 9 | $3,500 | $0 | $3,500 | 92 | 2"
}

test "the longest calendar shows its last quarter" {
  var plan = small_plan()
  plan.set_settings(Settings {
    ..plan.settings,
    first_day: day("2027-02-01"),
    last_day: day("2031-01-31"),
  })

  tab = open_with(plan)
  tab.click("Quarters")
  expect cells(tab, 17) == "Q1 2031 | 0 | $0 | $0 | $0 | 279 | 0"
}

test "each handover says when its phones are spares, if they ever are" {
  tab = open_with(small_plan())
  tab.click("Handovers")
  expect cells(tab, 1)
    == "Mar 29, 2027 | Sales wave 1 | Alder | 2 | $40 | 2 | Apr 3, 2027 | Apr 4, 2027"
  expect cells(tab, 3) == "Mar 31, 2027 | Sales wave 1 | Alder | 2 | $20 | 0 | – | –"
}

test "with no waves, the handovers say why there are none" {
  tab = open_with(small_fleet())
  tab.click("Handovers")
  expect tab.is_visible("There are no handovers until a wave picks some phones.")
}

test "on a phone, the example's figures have their names" {
  tab = open_tab("/")
  tab.resize(390, 800)
  expect cells(tab, 1).starts_with(
    "Moto G52 | Used by Warehouse | Contract ends Sep 30, 2027 | Last update Jul 31, 2027 | "
  )
  tab.click("Quarters")
  expect cells(tab, 2)
    == "Q2 2027 | Replaced 231 | New phones $120,490 | Exit fees $924 | "
      + "Spending $121,414 | Days unsupported 0 | Spares at its end 110"
  tab.click("Handovers")
  expect cells(tab, 1).contains(" | Phones 4 | Exit fees $0 | Spares 2 | ")
}

// Rows become cards at 768 pixels.
test "every value has its column's name, either in the header or beside it" {
  listing = each(Listing.all)
  tab = open_with(special_plan())
  tab.click(listing.label)
  names = tab.texts(css("thead button"))
  values = tab.texts(css("tbody td:not(.table-actions)"))

  for width in [320, 390, 768, 769] {
    tab.resize(width, 800)
    has_header = width > 768
    expect tab.texts(css("thead button")) == if has_header { names } else { [] }
    expect tab.texts(css("tbody td:not(.table-actions)")) == List.filled_by(values.size, i => {
      if has_header or i % names.size == 0 {
        values[i]
      } else {
        "{names[i % names.size]} {values[i]}"
      }
    })

    expect not tab.overflows_horizontally(css("html"))
    if has_header { continue }

    // A name and its value share one line.
    labels = tab.bounding_boxes(css(".column-name"))
    for index, cell in tab.bounding_boxes(css("td:has(> .column-name)")) {
      expect cell.height < labels[index].height * 1.5 and cell.width > F64(width) / 2.0
    }
  }
}
