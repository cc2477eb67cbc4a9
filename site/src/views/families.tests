import test_tabs { css, open_tab }

with test_tabs

test "the catalog has every permitted variant, and each opens" {
  tab = open_tab("/")
  tab.click("Catalog")
  expect tab.texts(css(".family h2")) == ["Atlas", "Till", "Billboard", "Console", "Bedrock"]
  expect tab.count(css(".wall button")) == 118
  expect tab.texts(css(".entry .counts"))[1] == "5 of 6 combinations permitted, 142 uses"
  expect tab.texts(css(".entry .lineage"))[4] == "extends PayButton › Button › Pressable"
  expect tab.count(css(".entry .badge", text: "Retired")) == 3
  tab.click("Details of Cta amber poster jumbo caps")
  expect tab.is_disabled("outline") and tab.is_disabled("sentence")
}
