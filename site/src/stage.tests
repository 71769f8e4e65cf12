import test_tabs { BrowserTab, becomes_true, css, open_blank_tab, wait }

import ./helpers {
  choose, drawn_on, go_on_to_finish, in_picture, open_game, opening_team, place_of, team_drawn,
  waist_of,
}
import ./rules/crossing { Crossing }
import ./rules/heats { Heat }
import ./rules/team_code
import ./rules/vector { Vector }
import ./rules/wardrobe { everyone }

with test_tabs

fn are_cleos_legs_going(tab: BrowserTab) -> Bool {
  legs = css("[data-runner='2'] .legs path")
  before = tab.attribute(legs, "d")
  wait(200ms)
  tab.attribute(legs, "d") != before
}

test "the team jogs on the spot until the lever is pulled, and then dangles with its legs going" {
  tab = open_game()
  wait(3s)
  expect tab.count(css(".runner")) == 7 and waist_of(tab, 2).y == -55.0
  expect tab.count(css(".grip")) == 0
  tab.click("Pull the lever")
  wait(4200ms)
  expect waist_of(tab, 0).y < -300.0 and waist_of(tab, 2).y > waist_of(tab, 0).y
  expect tab.count(css(".grip")) == 2 and are_cleos_legs_going(tab)
}

test "with reduced motion, the team keeps still until the lever is pulled, and has no confetti" {
  set_time_limit(120s)
  is_reduced = each(true, false)
  tab = open_blank_tab()
  tab.set_reduced_motion(is_reduced)
  tab.resize(1280, 640)
  tab.visit("/")
  tab.set_frame_rate(10)
  wait(1s)
  expect are_cleos_legs_going(tab) == not is_reduced
  tab.click("Pull the lever")
  expect are_cleos_legs_going(tab)
  go_on_to_finish(tab)
  expect tab.is_visible(css(".confetti path")) == not is_reduced
}

test "the rope is drawn as one line through every waist" {
  tab = open_game()
  tab.click("Pull the lever")
  wait(6s)
  rope = tab.attribute(css(".rope"), "d") else ""
  expect rope.split('M').list().size == 2
  for runner in 0..7 {
    waist = waist_of(tab, runner)
    expect rope.contains("{waist.x.to_fixed(1)},{waist.y.to_fixed(1)}")
  }
}

test "the first team is drawn in what it's wearing" {
  tab = open_game()
  expect team_drawn(tab) == opening_team
}

test "the boat grows to fill its dotted outline, and knocks the team into the river" {
  set_time_limit(120s)
  tab = open_game()
  expect tab.attribute(css(".clearance path"), "d") == "M-50,-265 v-90 h100 v90"
  expect (tab.attribute(css(".boat"), "transform") else "").ends_with("scale(0.130)")
  tab.click("Pull the lever")
  wait(17s)
  expect tab.count(css(".steam")) == 0
  wait(4200ms)
  expect tab.count(css(".steam")) == 1 and place_of(tab, ".boat").length() < 3.0
  wait(3s)
  expect waist_of(tab, 3).y > 100.0
}

test "every heat's dotted funnels are where its boat will hit" {
  tab = open_game()
  for heat in Heat.all {
    choose(tab, heat)
    funnels = heat.boat.parts().filter(part => part.kind == :funnel)
    expect tab.count(css(".clearance path")) == funnels.size
    for funnel in funnels {
      outline = "M{funnel.x - funnel.width / 2.0},{funnel.top + 90.0} v-90 h{funnel.width} v90"
      expect tab.count(css(".clearance path[d='{outline}']")) == 1
    }
  }
}

test "each cause is seen before its effect, all the way from the tuba to the pop" {
  tab = open_game()
  tab.click("Pull the lever")
  wait(4s)
  sights = [
    "[data-reaction=oompah]", "[data-cue=gust]", ".full-cape", "[data-reaction=collide]",
    "[data-cue=quill]",
  ]
  for sight in sights {
    expect becomes_true(1s, () => tab.count(css("{sight} path")) > 0)
    expect drawn_on(tab, 4) == "balloons armor"
  }

  expect becomes_true(1s, () => tab.count(css("[data-reaction=pop]")) == 1)
  expect drawn_on(tab, 4) == "armor"
  expect tab.texts(css(".news p"))
    == ["A bump from Cleo makes Dev bristle.", "A quill from Dev pops Edie’s balloons."]
}

test "a gust is drawn on its way from the tuba to the cape" {
  tab = open_game()
  tab.click("Pull the lever")
  expect becomes_true(5s, () => tab.count(css("[data-cue=gust]")) == 1)
  first = place_of(tab, "[data-cue=gust]").x
  wait(200ms)
  expect waist_of(tab, 1).x < first < place_of(tab, "[data-cue=gust]").x < waist_of(tab, 2).x
}

test "the impact is drawn on the funnel that hit a runner, or that caught the rope" {
  set_time_limit(120s)
  (address, news, left, right) = each(
    ("/", "The Puffin has hit Dev!", -50.0, 50.0),
    (
      "/?boat=riverboat&team=-balloons--balloons.armor",
      "The Two Sisters has caught the rope between Edie and Finn!",
      119.0,
      181.0,
    ),
  )

  tab = open_game(address)
  tab.click("Pull the lever")
  tab.press("f")
  expect becomes_true(6s, () => tab.is_visible(news))
  expect left <= place_of(tab, ".impact > g").x <= right
}

test "the rest of the wardrobe shows each cause before its effect too" {
  set_time_limit(120s)
  tab = open_game("/?boat=jumble&team=tuba-pepper--umbrella-magnet-armor-chicken")
  (cause, effect) = each(
    ("[data-cue=dust]", "[data-reaction=sneeze]"),
    ("[data-reaction=sneeze]", "[data-runner='3'] .flipped"),
    ("[data-cue=iron]", "[data-reaction=lunge]"),
    ("[data-cue=din]", "[data-reaction=flap]"),
  )

  tab.click("Pull the lever")
  expect becomes_true(7s, () => tab.count(css("{cause} path")) > 0) and tab.count(css(effect)) == 0
  expect becomes_true(1s, () => tab.count(css(effect)) == 1)
}

// Plays the rules on to the tick that the page is showing, which is known by where everyone hangs.
fn catch_up(tab: BrowserTab, edit crossing: Crossing) {
  waists = everyone.map(runner => waist_of(tab, runner))
  while everyone.any(runner => (crossing.team.waist(runner) - waists[runner]).length() > 0.1) {
    expect not crossing.is_over()
    crossing.step()
  }
}

test "balloons are drawn leaning toward the spines that pop them, just where the rules have them" {
  set_time_limit(120s)
  team = "--tuba-balloons.armor-hedgehog--"
  var crossing = Crossing(:puffin, team_code.read_forgiving(Heat.tug.stock(), team))
  tab = open_game("/?boat=tug&team={team}")
  tab.click("Pull the lever")
  wait(4900ms)
  tab.set_frame_rate(30)
  var leans = List<F64>()
  while drawn_on(tab, 3) == "balloons armor" {
    catch_up(tab, edit crossing)
    bunch = in_picture(tab, ["[data-runner='3']", "[data-piece=balloons] > g", ".string + g"])
    offset = bunch - crossing.team.waist(3)
    expect (offset - crossing.team.bunch_offset(3)).length() < 0.5
    if leans.last() != offset.x { leans.push(offset.x) }
    wait(34ms)
  }

  expect leans.size >= 5 and leans == leans.sorted() and leans[leans.size - 1] > leans[0] + 40.0
  expect tab.is_visible("One of Edie’s spines pops Dev’s balloons.")
}

// Where each puff of one plume is.
fn puffs_of(tab: BrowserTab, plume: Int) -> List<Vector> {
  steam = ":nth-child({plume + 1} of .steam)"
  List.filled_by(tab.count(css("{steam} > g")), i => in_picture(tab, [
    steam,
    "{steam} > :nth-child({i + 1})",
  ]))
}

// Hurries to 20 seconds after the lever.
fn open_in_steam(address: Str) -> BrowserTab {
  tab = open_game(address)
  tab.click("Pull the lever")
  tab.press("f")
  wait(5s)
  tab.press("f")
  tab
}

test "a plume rises from each of a boat's funnels, and fills the width that lifts umbrellas" {
  set_time_limit(120s)
  heat = each(Heat.tug, Heat.paddler, Heat.riverboat, Heat.dredger, Heat.liner)
  tab = open_in_steam("/?boat={heat.name}")
  funnels = heat.boat.parts().filter(part => part.kind == :funnel)
  expect tab.count(css(".steam")) == funnels.size
  for plume, funnel in funnels {
    mouth = in_picture(tab, [".boat"], Vector(funnel.x, funnel.top))
    puffs = puffs_of(tab, plume)
    reach = funnel.plume_width() / 2.0
    expect puffs.all(puff => puff.y < mouth.y and (puff.x - mouth.x).abs() < reach + 1.0)
    expect puffs.any(puff => (puff - mouth).length() < 100.0)
    expect puffs.any(puff => puff.x < mouth.x - 0.75 * reach)
    expect puffs.any(puff => puff.x > mouth.x + 0.75 * reach)

    // A few have reached the top, and started again.
    wait(100ms)
    later = puffs_of(tab, plume)
    expect List.filled_by(puffs.size, i => later[i].y < puffs[i].y).count(it => not it) <= 3
  }
}

test "an umbrella that's soaring is within a plume that's drawn" {
  set_time_limit(120s)
  tab = open_in_steam("/?boat=riverboat&team=-umbrella-----")
  expect tab.count(css(".steam")) == 2 and tab.count(css("[data-reaction=soar]")) == 1
  bert = waist_of(tab, 1)
  puffs = puffs_of(tab, 0)
  expect puffs.any(puff => puff.x < bert.x) and puffs.any(puff => puff.x > bert.x)
}
