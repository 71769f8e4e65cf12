import test_tabs { BrowserTab, becomes_true, css, open_tab, wait }

import ./rules/heats { Heat }
import ./rules/vector { Vector }
import ./rules/wardrobe { Piece, Slot, everyone }

// The first team, and the crossing that `rescued` makes with it.
pub const team_link = "/?boat=tug&team=-tuba-cape-hedgehog-balloons.armor--"
pub const rescue_link = team_link + "&swaps=840.4.suit-840.balloons.3-840.balloons.5-fc0ad0d4"

pub const opening_team = "-tuba-cape-hedgehog-balloons armor--"
pub const tuba_link = "/?boat=paddler&team=tuba------"

// Opens the page with few frames a second, since a test has to run every one.
pub fn open_game(address: Str = "/") -> BrowserTab {
  tab = open_tab(address)
  tab.set_frame_rate(10)
  tab
}

pub fn open_on_small_laptop(address: Str = "/") -> BrowserTab {
  tab = open_game(address)
  tab.resize(1280, 640)
  tab
}

pub fn open_on_touch_screen(width: Int, height: Int, address: Str = "/") -> BrowserTab {
  tab = test_tabs.open_blank_tab()
  tab.add_touch_screen()
  tab.resize(width, height)
  tab.visit(address)
  tab.set_frame_rate(10)
  tab
}

// Opens the page, pulls the lever, and pauses after this long.
pub fn paused_at(address: Str, time: Duration) -> BrowserTab {
  tab = open_game(address)
  tab.click("Pull the lever")
  wait(time)
  tab.press("p")
  tab
}

// Where a drawing is, from a transform that begins "translate(X Y)".
pub fn place_of(tab: BrowserTab, selector: Str) -> Vector {
  transform = tab.attribute(css(selector), "transform") else panic("it has no transform")
  numbers = transform.replace("translate(", "").replace(")", "").split(' ').list()
  Vector(numbers[0].to_float() else panic("no x"), numbers[1].to_float() else panic("no y"))
}

// Where an SVG transform takes a point.
pub fn transformed(place: Vector, transform: Str) -> Vector {
  var moved = place
  for step in transform.split(')').list().reversed() {
    (name, some(list)) = step.trim().cut('(') else continue
    numbers = list.split(' ').list().filter_map(number => number.to_float())
    moved = match (name, numbers[..]) {
      ("translate", [x, y]) => moved + Vector(x, y)
      ("scale", [both]) => moved * both
      ("scale", [x, y]) => Vector(moved.x * x, moved.y * y)
      ("rotate", [degrees]) => moved.turned(degrees)
      ("rotate", [degrees, x, y]) => (moved - Vector(x, y)).turned(degrees) + Vector(x, y)
      else => panic("an unknown transform")
    }
  }

  moved
}

// Where a point of an element is in the picture. Each selector is inside the one before.
pub fn in_picture(tab: BrowserTab, selectors: [Str], place: Vector = Vector {}) -> Vector {
  transforms = selectors.map(selector => tab.attribute(css(selector), "transform") else "")
  transformed(place, transforms.join(" "))
}

pub fn waist_of(tab: BrowserTab, runner: Int) -> Vector {
  place_of(tab, ".runner[data-runner='{runner}']")
}

// Where a point of a runner's drawing is in the picture, as they lean now.
pub fn on_runner(tab: BrowserTab, runner: Int, x: F64, y: F64) -> Vector {
  in_picture(tab, ["[data-runner='{runner}']"], Vector(x, y))
}

// The pieces that are drawn on a runner in the picture.
pub fn drawn_on(tab: BrowserTab, runner: Int) -> Text {
  Piece.all
    .filter(piece => tab.count(css("[data-runner='{runner}'] [data-piece={piece.name}]")) > 0)
    .map(piece => piece.name)
    .join(" ")
}

pub fn team_drawn(tab: BrowserTab) -> Text {
  everyone.map(runner => drawn_on(tab, runner)).join("-")
}

pub fn heat_tab(heat: Heat) -> Text { css("[role=tab]", showing: heat.title) }

pub fn choose(tab: BrowserTab, heat: Heat) { tab.click(heat_tab(heat)) }

pub fn in_heap(piece: Piece) -> Text { css("#pile-{piece.name}") }
pub fn square(runner: Int, slot: Slot) -> Text { css("#square-{runner}-{slot.name}") }

pub fn point_at(tab: BrowserTab, place: Vector) { tab.point_at(css(".scene"), place.x, place.y) }

pub fn click_at(tab: BrowserTab, place: Vector) {
  point_at(tab, place)
  tab.pointer_down()
  tab.pointer_up()
}

// The piece that's held, such as "Bert’s prop: tuba" or "umbrella, 1 in the heap", or "nothing".
pub fn in_hand(tab: BrowserTab) -> Text {
  pressed = css(".piece[aria-pressed=true]")
  if tab.count(pressed) == 0 { "nothing" } else { tab.name_of(pressed) }
}

pub fn give(tab: BrowserTab, runner: Int, piece: Piece) {
  tab.click(in_heap(piece))
  tab.click(square(runner, piece.slot))
}

pub fn hand_over(tab: BrowserTab, from: Int, to: Int, slot: Slot) {
  tab.click(square(from, slot))
  tab.click(square(to, slot))
}

pub fn run_to_finish(tab: BrowserTab) {
  tab.click("Pull the lever")
  wait(1s)
  tab.click("Full steam")
  wait(11s)
}

// Plays the first team to the finish line, and starts its replay.
pub fn watching(address: Str = "/") -> BrowserTab {
  tab = open_game(address)
  run_to_finish(tab)
  tab.click("Watch again")
  tab
}

pub fn time_shown(tab: BrowserTab) -> Text { tab.texts(css(".time strong"))[0] }

// Moves a replay to a tick, of which there are 120 in a second.
pub fn go_to(tab: BrowserTab, tick: Int) { tab.type("Timeline", "{tick}") }

// The time that a replay shows, and what it says happened then.
pub fn moment_shown(tab: BrowserTab) -> (Text, Text) {
  (time_shown(tab), tab.texts(css(".happenings")).join(""))
}

// Hurries a crossing that's in midair to the finish line.
pub fn go_on_to_finish(tab: BrowserTab) {
  tab.press("f")
  expect becomes_true(15s, () => tab.count(css(".results")) == 1)
}

pub fn put_in_heap(tab: BrowserTab, runner: Int, slot: Slot) {
  tab.click(square(runner, slot))
  tab.press("h")
}

// Takes over the first team's replay at seven seconds, and gets them over the Puffin.
pub fn rescued() -> BrowserTab {
  tab = watching()
  go_to(tab, 840)
  tab.click("Take over")
  put_in_heap(tab, 3, :suit)
  for runner in [2, 4] { give(tab, runner, :balloons) }

  go_on_to_finish(tab)
  tab
}

pub fn pennants_listed(tab: BrowserTab) -> List<Text> { tab.texts(css(".results li")) }
