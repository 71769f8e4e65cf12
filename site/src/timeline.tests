import test_tabs { BrowserTab, css, wait }

import ./helpers {
  click_at, drawn_on, give, go_on_to_finish, go_to, in_hand, moment_shown, paused_at, square,
  time_shown, waist_of, watching,
}
import ./rules/vector { Vector }

with test_tabs

test "Next goes through the opening chain, and Back shows nothing that came later" {
  set_time_limit(120s)
  tab = watching()
  wait(1s)
  tab.click("Pause")
  tab.click("Back")
  expect moment_shown(tab) == ("0.00", "The lever is pulled.")
  for stop in [
    ("4.50", "Bert blows the tuba."),
    ("4.90", "Bert’s tuba fills Cleo’s cape."),
    ("4.94", "Cleo swings into Dev."),
    ("5.04", "A bump from Cleo makes Dev bristle."),
    ("5.49", "A quill from Dev pops Edie’s balloons."),
    ("7.00", "Bert blows the tuba."),
  ] {
    tab.click("Next")
    expect moment_shown(tab) == (stop.0, stop.1)
  }

  tab.press("b")
  expect drawn_on(tab, 4) == "armor" and tab.has_text(css(".news"), "pops")
  tab.click("Back")
  expect time_shown(tab) == "5.04" and not tab.has_text(css(".news"), "pops")
  expect drawn_on(tab, 4) == "balloons armor"
  expect tab.name_of(square(4, :prop)) == "Edie’s prop: balloons"
    and tab.is_disabled(square(4, :prop))
  click_at(tab, waist_of(tab, 4) + Vector(20, -138))
  tab.press("1")
  expect in_hand(tab) == "nothing" and drawn_on(tab, 0) == ""
}

// How far along the slider the middle of its thumb is at a share of the replay.
fn along(tab: BrowserTab, share: F64) -> F64 {
  marks = tab.bounding_box(css(".marks"))
  marks.x - tab.bounding_box("Timeline").x + share * marks.width
}

fn last_tick(tab: BrowserTab) -> F64 {
  tab.attribute("Timeline", "max")?.to_float() else panic("the timeline has no end")
}

fn is_near(tab: BrowserTab, seconds: F64) -> Bool {
  time_shown(tab).to_float() is some(shown) and (shown - seconds).abs() < 0.1
}

test "Back from the end is the hit, and a drag from there dries everyone as it goes" {
  set_time_limit(120s)
  tab = watching()
  tab.press_in("Timeline", "end")
  expect tab.is_visible("The crossing is over.") and tab.count(css(".dripping")) == 7
  tab.click("Back")
  expect moment_shown(tab) == ("21.29", "The Puffin has hit Dev!") and tab.is_disabled("Take over")
  tab.point_at("Timeline", along(tab, 2555.0 / last_tick(tab)), 20)
  tab.pointer_down()
  tab.point_at("Timeline", along(tab, 1200.0 / last_tick(tab)), 20)
  expect is_near(tab, 10.0) and tab.is_visible("The Puffin is 12 seconds away")
  expect tab.count(css(".dripping")) == 0 and tab.is_enabled("Take over")
  tab.pointer_up()
  tab.click("Done")
  expect tab.is_visible("The Puffin hit Dev, so all seven finish dripping ink.")
}

test "a click, a finger, a key, Back or Next pauses a replay that's playing" {
  set_time_limit(120s)
  tab = watching()
  tab.point_at("Timeline", along(tab, 1800.0 / last_tick(tab)), 8)
  tab.pointer_down()
  tab.pointer_up()
  expect is_near(tab, 15.0) and tab.is_visible("Play")
  tab.press("p")
  tab.finger_down("Timeline", along(tab, 0.9), 20)
  tab.finger_move("Timeline", along(tab, 240.0 / last_tick(tab)), 30)
  expect is_near(tab, 2.0) and tab.is_visible("Play")
  tab.finger_up()
  for key in ["right", "home", "n", "b"] {
    tab.press("p")
    expect tab.is_visible("Pause")
    tab.press_in("Timeline", key)
    expect tab.is_visible("Play")
  }
}

test "the arrow keys move a tenth of a second, or one tick with Shift, and stop at the ends" {
  set_time_limit(120s)
  tab = watching()
  for (key, time) in [
    ("left", "0.00"), ("right", "0.10"), ("up", "0.20"), ("shift+right", "0.21"), ("down", "0.11"),
    ("left", "0.01"), ("left", "0.00"),
  ] {
    tab.press(key)
    expect time_shown(tab) == time
  }

  tab.press("end")
  end = time_shown(tab)
  tab.press("right")
  expect time_shown(tab) == end
}

// The countdown, the commentary, the heap, the team sheet, and where things are in the picture.
fn sights(tab: BrowserTab) -> List<Text> {
  drawings = [".rope", "[data-runner='2'] .legs path", "[data-runner='5'] .legs path"]
  tab.texts(css(".countdown, .news, #heap"))
    + drawings.map(drawing => tab.attribute(css(drawing), "d") else "")
    + [tab.attribute(css(".boat > :first-child"), "transform") else ""]
    + List.filled_by(7, runner => "{drawn_on(tab, runner)} {tab.name_of(square(runner, :prop))}")
}

test "a swap is marked where it was made, and looks as it did, from before it or after" {
  set_time_limit(120s)
  tab = paused_at("/", 5200ms)
  give(tab, 0, :umbrella)
  seen = sights(tab)
  go_on_to_finish(tab)
  expect tab.is_visible("Dunked!")
  tab.click("Watch again")
  for (tick, button) in [(605, "Next"), (650, "Back")] {
    go_to(tab, tick)
    expect sights(tab) != seen
    tab.click(button)
    expect sights(tab) == seen and tab.is_visible("Ada takes the umbrella from the heap.")
  }

  share = (tab.value("Timeline").to_float() else 0.0) / last_tick(tab)
  expect tab.attribute(css("[data-mark=swap]"), "x") == "{100.0 * share}%"
  expect tab.attribute(css("[data-mark=outcome]"), "x") == "{100.0 * (2555.0 / last_tick(tab))}%"
  expect tab.count(css("[data-mark=reaction]")) > 5
  signs = Kind.all.map(kind => tab.bounding_boxes(css("[data-mark={kind.name}] g"))[0])
  expect signs[0].y + signs[0].height < signs[1].y and signs[2].width > signs[1].width
}
