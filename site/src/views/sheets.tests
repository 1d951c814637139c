import test_tabs { css, open_tab }

with test_tabs

test "each sign has a dimensioned drawing, with both languages under each arrow" {
  tab = open_tab("/")
  tab.click("Drawings")
  expect tab.count(css(".sheet")) == 20
  expect tab.texts(css("#sheet-2-south header > *"))
    == ["J2-S", "Main Lobby, level 1, facing south"]
  expect tab.texts(css("#sheet-2-south .dimension")) == ["1050 mm", "946 mm"]
  expect tab.texts(css("#sheet-2-south .band:has([data-symbol=right]) text"))
    == ["Pharmacy", "Pharmacie"]
  expect tab.texts(css("#sheet-2-north .band:has([data-symbol=left]) text"))
    == ["Pharmacy", "Pharmacie"]
}
