import test_tabs { BrowserTab, css, wait }

import ./helpers {
  choose, in_hand, in_heap, open_game, open_on_small_laptop, open_on_touch_screen, rescue_link,
}
import ./rules/heats { Heat }

with test_tabs

test "the sound stays off after a reload" {
  tab = open_game()
  tab.click("Mute")
  tab.reload()
  expect tab.is_visible("Unmute")
}

test "the page fits a phone and a small laptop, with the lever in view" {
  (width, height) = each((390, 800), (1280, 700), (1280, 640))
  tab = open_game("/?boat=jumble")
  tab.resize(width, height)
  lever = tab.bounding_box("Pull the lever")
  expect not tab.overflows_horizontally(css("html")) and lever.y + lever.height <= F64(height)
}

test "on a small laptop, the dotted funnel is below the sentence under the title" {
  tab = open_on_small_laptop()
  expect not tab.bounding_box(css(".title p")).overlaps(tab.bounding_box(css(".clearance path")))
}

fn expect_no_dots_across(tab: BrowserTab, words: Str) {
  for outline in tab.bounding_boxes(css(".clearance path")) {
    for box in tab.bounding_boxes(css(words)) { expect not box.overlaps(outline) }
  }
}

test "on every heat and size of laptop, the whole lever shows and no dotted line crosses a word" {
  set_time_limit(120s)
  (width, height) = each((1280, 640), (1366, 657), (1280, 740), (1920, 950))
  tab = open_game()
  tab.resize(width, height)
  for heat in Heat.all {
    choose(tab, heat)

    // Holding a piece makes the hint above the lever longer.
    tab.click(in_heap(:umbrella))
    lever = tab.bounding_box("Pull the lever")
    expect lever.y + lever.height <= F64(height)
    expect_no_dots_across(tab, ".title .lettering, .title p")
    outlines = tab.bounding_boxes(css(".clearance path"))
    for i, label in tab.bounding_boxes(css(".clearance text")) {
      outline = outlines[i]
      expect outline.y < label.y and outline.x < label.x < outline.x + outline.width - label.width
    }

    tab.click("Pull the lever")
    expect_no_dots_across(tab, ".countdown > *")
  }
}

// Swipes up twice at the left edge of a panel that's beside the picture, and lets it come to rest.
fn swipe_panel(tab: BrowserTab) {
  panel = tab.bounding_box(css(".panel"))
  for _ in 0..2 {
    tab.finger_down(css(".panel"), 6, panel.height - 20.0)
    tab.finger_move(css(".panel"), 6, 20)
    tab.finger_up()
    wait(1s)
  }
}

test "on a phone on its side, the picture stays whole as the panel scrolls, and the lever works" {
  set_time_limit(120s)
  (width, height) = each((844, 390), (932, 430))
  tab = open_on_touch_screen(width, height)
  swipe_panel(tab)
  picture = tab.bounding_box(css(".stage"))
  expect (picture.y, picture.height) == (0.0, F64(height))
  lever = tab.bounding_box("Pull the lever")
  expect 0.0 < lever.y and lever.y + lever.height < F64(height)
  tab.finger_down("Pull the lever", lever.width / 2.0, lever.height / 2.0)
  tab.finger_up()
  expect tab.is_visible("Up she goes…") and in_hand(tab) == "nothing"
}

test "no window scrolls past the end of the page, and no button moves as the pointer reaches it" {
  set_time_limit(240s)
  (width, height) = each((740, 300), (844, 390), (1280, 500), (667, 375), (390, 664))
  tab = open_game(rescue_link)
  tab.resize(width, height)

  // These give a replay, the finish line, the closed bridge and a live crossing.
  for key in ["escape", "d", "r", "l"] {
    tab.press(key)
    for _ in 0..2 {
      tab.scroll_by(css("main"), 0, 2000)
      tab.scroll_by(css(".panel"), 0, 2000)
      wait(500ms)
    }

    page = tab.bounding_box(css("main"))
    expect page.y + page.height > F64(height) - 1.0
    if tab.bounding_box(css(".stage")).width < page.width {
      expect (page.y, page.height) == (0.0, F64(height))
      button = css(".controls > button:last-child")
      before = tab.bounding_box(button)
      tab.hover(button)
      expect tab.bounding_box(button) == before
    }
  }
}

test "the page survives someone who presses everything" {
  set_time_limit(180s)
  open_game().run_random_steps(60)
}

test "a replay survives someone who presses everything" {
  set_time_limit(180s)
  open_game(rescue_link).run_random_steps(60)
}
