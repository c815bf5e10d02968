import test_tabs { css }
import ../pages { open_with }
import ../rules/fixtures { small_plan }

with test_tabs

test "each department lists its batches, most urgent first" {
  tab = open_with(small_plan())
  expect tab.texts(css(".quarter")) == ["Q1 2027", "Q2 2027"]
  expect tab.texts(css(".lane h3")) == ["Sales", "Depot"]
  expect tab.texts(css(".lane .batch span")) == ["Alder", "Birch", "Cedar"]
}

// The calendar has 181 days, and 29 March is 87 days in.
test "a wave lies over its days" {
  tab = open_with(small_plan())
  style = tab.attribute(css(".wave", text: "10"), "style") else ""
  expect style.contains("48.066%") and style.contains("2.762%")
}

// The Cedars' last update is on day 150. Three go on that day, and two on the next.
test "a ribbon thins as its phones go, and turns red when its updates end" {
  tab = open_with(small_plan())
  expect tab.attribute(css("[aria-label=Depot] .phase-free path"), "d") == "M0 0H0V-8H151V0Z"
  expect tab.attribute(css("[aria-label=Depot] .phase-unsupported path"), "d")
    == "M151 0H151V-5H152V-3H181V0Z"
}

test "a batch's name opens its form" {
  tab = open_with(small_plan())
  tab.click(css(".batch button", text: "Cedar"))
  expect tab.value("Number of phones") == "8"
}
