import test_tabs { open_tab, role }

test "the keys choose a tool, the map and the pace" with test_tabs {
  set_time_limit(8m)
  tab = open_tab("/")
  for (key, button) in [
    ("s", "Sow"), ("d", "Dig"), ("m", "Move"), ("g", "Graze"), ("w", "Soil water"), ("p", "Pause"),
    ("p", "Play"), ("f", "Fast forward"),
  ] {
    expect tab.attribute(button, "aria-pressed") == "false"
    tab.press(key)
    expect tab.attribute(button, "aria-pressed") == "true"
  }

  tab.press("?")
  expect tab.has_text(role(:dialog), "Pause or play")
}

test "holding P down pauses once" with test_tabs {
  set_time_limit(8m)
  tab = open_tab("/")
  tab.key_down("p")
  tab.key_repeat("p")
  tab.key_up("p")
  expect tab.attribute("Pause", "aria-pressed") == "true"
}

test "a shortcut that's held down does no more than one that's tapped" with test_tabs {
  set_time_limit(8m)
  tab = open_tab("/")
  for command in commands {
    tab.key_down(command.keys)
    tapped = tab.screen()
    tab.key_repeat(command.keys)
    expect tab.screen() == tapped
    tab.key_up(command.keys)
  }
}
