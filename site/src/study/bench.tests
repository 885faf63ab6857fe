import test_tabs { BrowserTab, css, open_tab, role }

with test_tabs

fn cells(tab: BrowserTab, source: Str, row: Int) -> List<Text> {
  tab.texts(css(".source.{source} tbody tr:nth-child({row}) td"))
}

test "the opening counts seem to blame the van, and there are no forced days yet" {
  tab = open_tab("/")
  expect tab.texts(css(".source.watched th")) == ["Days with", "Van", "No van", "With van"]
  expect cells(tab, "watched", 1) == ["Gulls", "34 of 35", "3 of 21", "▲ More"]
  expect cells(tab, "forced", 1) == ["Gulls", "no days", "no days", "–"]
}

test "another suspect has counts of its own" {
  tab = open_tab("/")
  tab.click(role(:tab, "Rain"))
  expect cells(tab, "watched", 1) == ["Gulls", "23 of 28", "14 of 28", "▲ More"]
}
