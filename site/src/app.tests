import test_tabs { css, open_tab }

with test_tabs

test "the page opens on the last day of the log" {
  tab = open_tab("/")
  expect tab.texts(css("figcaption")) == ["Week 8, Sunday · watched"]
  expect tab.attribute(css(".scene svg"), "aria-label")
    == "A day of mowing, worms, boats, van and gulls"
  expect tab.is_visible(css(".actor.gulls")) and not tab.is_visible(css(".actor.rain"))
}
