import test_tabs { css, open_tab }
import ../helpers { label_of, play }

with test_tabs

test "a new town has five wards, each with a hall and a founder" {
  tab = open_tab("/")
  expect tab.texts(css(".head text")) == ["Adder", "Bootlace", "Conger", "Dachshund", "Earthworm"]
  expect tab.count(css(".lots .hall")) == 5
  expect tab.texts(css(".lots .house")) == ["2", "2", "2", "2", "2"]
}

test "a click builds a house, and a second click there builds nothing" {
  tab = open_tab("/")
  expect label_of(tab, 45).starts_with("Vacant plot 46")
  play(tab, [45, 45])
  expect tab.count(css("#lot-45 .house")) == 1 and tab.count(css(".lots .house")) == 6
  expect tab.is_visible("That plot is taken. Choose a vacant one.")
}
