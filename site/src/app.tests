import test_tabs { BrowserTab, css }

import ./helpers { in_heap, open_game, rescue_link }
import ./rules/heats { Heat }

with test_tabs

test "the sound stays off after a reload" {
  tab = open_game()
  tab.click("Mute")
  tab.reload()
  expect tab.is_visible("Unmute")
}

test "the page fits a phone and a small laptop, with the lever in view" {
  (width, height) = each((390, 800), (1280, 700), (1280, 640))
  tab = open_game("/?boat=jumble")
  tab.resize(width, height)
  lever = tab.bounding_box("Pull the lever")
  expect not tab.overflows_horizontally(css("html")) and lever.y + lever.height <= F64(height)
}

test "on a small laptop, the dotted funnel is below the sentence under the title" {
  tab = open_game()
  tab.resize(1280, 640)
  expect not tab.bounding_box(css(".title p")).overlaps(tab.bounding_box(css(".clearance path")))
}

fn expect_no_dots_across(tab: BrowserTab, words: Str) {
  for outline in tab.bounding_boxes(css(".clearance path")) {
    for box in tab.bounding_boxes(css(words)) { expect not box.overlaps(outline) }
  }
}

test "on every heat and size of laptop, the whole lever shows and no dotted line crosses a word" {
  set_time_limit(120s)
  (width, height) = each((1280, 640), (1366, 657), (1280, 740), (1920, 950))
  tab = open_game()
  tab.resize(width, height)
  for heat in Heat.all {
    tab.click("{heat.title}, 0 won")

    // Holding a piece makes the hint above the lever longer.
    tab.click(in_heap(:umbrella))
    lever = tab.bounding_box("Pull the lever")
    expect lever.y + lever.height <= F64(height)
    expect_no_dots_across(tab, ".title .lettering, .title p")
    outlines = tab.bounding_boxes(css(".clearance path"))
    for i, label in tab.bounding_boxes(css(".clearance text")) {
      outline = outlines[i]
      expect outline.y < label.y and outline.x < label.x < outline.x + outline.width - label.width
    }

    tab.click("Pull the lever")
    expect_no_dots_across(tab, ".countdown > *")
  }
}

test "the page survives someone who presses everything" {
  set_time_limit(180s)
  open_game().run_random_steps(60)
}

test "a replay survives someone who presses everything" {
  set_time_limit(180s)
  open_game(rescue_link).run_random_steps(60)
}
