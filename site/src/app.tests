import test_tabs { css, open_tab }

test "an address that isn't a morning leads back to the start" with test_tabs {
  for address in ["/nowhere", "/queues/0/mornings/1", "/queues/1/mornings/15"] {
    expect open_tab(address).texts(css("h1")) == ["That's off the chart"]
  }
}
