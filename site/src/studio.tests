import test_tabs { open_blank_tab, open_tab }

with test_tabs

test "the city is still there after a reload" {
  tab = open_tab("/")
  tab.type("Height", "45")
  tab.reload()
  expect tab.value("Height") == "45"
}

test "two tabs work on one city, and neither can undo the other's change" {
  (first, second) = (open_tab("/"), open_tab("/"))
  first.type("Height", "45")
  second.type("Depth", "30")
  expect [first, second].all(tab => tab.value("Height") == "45" and tab.value("Depth") == "30")
  expect first.is_disabled("Undo") and second.is_enabled("Undo")
}

test "a saved city that's out of range gives way to the first one" {
  tab = open_blank_tab()
  tab.store(:local, "city", `{"buildings":[{"kind":"tower","width":24,"height":9000,"depth":12}]}`)
  tab.visit("/")
  expect tab.value("Height") == "90"
}

test "the dials go on working when nothing can be saved" {
  tab = open_tab("/")
  tab.set_storage_full(true)
  tab.type("Height", "45")
  tab.type("Depth", "30")
  expect tab.is_visible("45 mm") and tab.is_visible("30 mm")
}
