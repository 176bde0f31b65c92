import test_tabs { css, open_tab, wait }

with test_tabs

test "the tree follows the seasons" {
  tab = open_tab("/")
  for season in ["spring", "summer", "autumn", "winter"] {
    expect tab.attribute(css(".scenery"), "data-season") == season
    wait(24h * 92)
    tab.reload()
  }
}
