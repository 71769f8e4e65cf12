import test_tabs { css, wait }

import ./helpers { drawn_on, in_heap, open_game, open_on_small_laptop, square }

with test_tabs

test "the game can be played from the keyboard" {
  tab = open_game()
  tab.press_in(in_heap(:balloons), "enter")
  tab.press("7")
  tab.press_in(square(2, :suit), "enter")
  tab.press("h")
  tab.press_in(square(1, :prop), "enter")
  tab.press("escape")
  tab.press("1")
  expect [0, 1, 2, 6].map(runner => drawn_on(tab, runner)) == ["", "tuba", "", "balloons"]
  tab.press("l")
  tab.press("f")
  wait(2200ms)
  tab.press("p")
  wait(3s)
  expect tab.is_visible("The Puffin is 13 seconds away")
  tab.press("r")
  expect tab.is_visible("Pull the lever")
}

test "the boat waits while the guide is open" {
  tab = open_game()
  tab.click("Pull the lever")
  wait(1500ms)
  tab.click("Guide")
  expect tab.count(css("dialog li")) == 9
  wait(5s)
  tab.click("Close")
  wait(1s)
  expect tab.is_visible("The Puffin is 19 seconds away")
}

test "in a narrow window, the square that has the focus isn't hidden behind the picture" {
  tab = open_game()
  tab.resize(390, 664)
  tab.focus("Mute")
  tab.focus("Pull the lever")
  tab.press("shift+tab")
  expect tab.is_focused(square(6, :suit))
  expect not tab.bounding_box(square(6, :suit)).overlaps(tab.bounding_box(css(".stage")))
}

test "every control is in sight when the keyboard reaches it, going either way" {
  set_time_limit(120s)
  (width, height) = each((390, 664), (640, 360), (900, 400))
  tab = open_game("/?boat=jumble")
  tab.resize(width, height)
  picture = tab.bounding_box(css(".stage"))

  // The heap has 9 stops and the team sheet 14. The boats, the lever and the footer have 6.
  for key in List.filled(29, "tab") + List.filled(28, "shift+tab") {
    tab.press(key)
    control = tab.bounding_box(css(":focus"))
    expect not control.overlaps(picture) and 0.0 < control.y + control.height / 2.0 < F64(height)
  }
}

test "the guide gives a replay's keys, and fits a small laptop" {
  tab = open_on_small_laptop()
  tab.click("Guide")
  keys = tab.texts(css("dialog dl > div"))
  for key in [
    "Watch again W", "Take over T", "Pause or play P", "Slow a replay S", "Full steam F",
    "Back a moment B", "Next moment N", "Done watching D",
  ] {
    expect keys.has(key)
  }

  sheet = tab.bounding_box(css("dialog dl"))
  expect tab.has_text(css("dialog"), "arrow keys") and sheet.y + sheet.height < 640.0
}

test "the guide gives Undo's keys, which wait while it's open" {
  tab = open_game()
  tab.click("Undress all")
  tab.click("Guide")
  expect tab.texts(css("dialog dl > div")).filter(key => key.starts_with("Undo"))
    == ["Undo U", "Undo Ctrl Z"]
  tab.press("u")
  expect drawn_on(tab, 1) == ""
}
