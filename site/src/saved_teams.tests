import random
import test_tabs { BrowserTab, becomes_true, css, open_blank_tab, wait }

import ./helpers {
  choose, drawn_on, give, hand_over, in_heap, open_game, opening_team, rescue_link, run_to_finish,
  team_drawn, team_link, tuba_link,
}
import ./rules/wardrobe { Piece, Runner }

with test_tabs

// The chosen boat, and what's drawn on each runner.
fn shown(tab: BrowserTab) -> (Text, Text) { (tab.texts(css(".program h2"))[0], team_drawn(tab)) }

fn with_devs_balloons_saved() -> BrowserTab {
  tab = open_game()
  choose(tab, :paddler)
  give(tab, 3, :balloons)
  tab
}

test "a reload keeps the boat and every boat's starting outfits, but no swap in midair" {
  set_time_limit(120s)
  tab = open_game()
  give(tab, 0, :umbrella)
  choose(tab, :paddler)
  give(tab, 3, :balloons)
  tab.click("Pull the lever")
  wait(4s)
  hand_over(tab, 3, 6, :prop)
  expect shown(tab).1 == "------balloons"
  tab.reload()
  expect shown(tab) == ("The Duchess", "---balloons---") and tab.is_visible("Pull the lever")
  choose(tab, :tug)
  expect shown(tab).1 == "umbrella" + opening_team
  tab.click("Undress all")
  tab.reload()
  expect shown(tab) == ("The Puffin", "------")
}

test "balloons that have popped are back after a reload" {
  set_time_limit(120s)
  tab = open_game()
  give(tab, 6, :umbrella)
  tab.click("Pull the lever")
  expect becomes_true(9s, () => drawn_on(tab, 4) == "armor")
  choose(tab, :paddler)
  choose(tab, :tug)
  tab.reload()
  expect shown(tab).1 == opening_team + "umbrella"
}

test "a link's team replaces the saved one only once an outfit is changed" {
  set_time_limit(120s)
  tab = with_devs_balloons_saved()
  tab.visit(tuba_link)
  expect shown(tab) == ("The Duchess", "tuba------")
  tab.visit("/")
  choose(tab, :paddler)
  expect shown(tab).1 == "---balloons---"
  tab.visit(tuba_link)
  give(tab, 1, :cape)
  tab.click("Copy link")
  give(tab, 6, :armor)
  tab.reload()
  expect shown(tab) == ("The Duchess", "tuba-cape-----armor")
}

test "playing a link's team, or handing a piece back, leaves the saved one alone" {
  set_time_limit(120s)
  tab = with_devs_balloons_saved()
  tab.visit(tuba_link)
  give(tab, 0, :tuba)
  tab.click("Pull the lever")
  give(tab, 1, :cape)
  tab.click("Start over")
  tab.reload()
  expect shown(tab) == ("The Duchess", "tuba------")
  choose(tab, :liner)
  tab.reload()
  expect shown(tab).0 == "The Colossus"
  choose(tab, :paddler)
  expect shown(tab).1 == "---balloons---"
}

test "nonsense in place of the teams brings back the opening team, and costs no pennant" {
  set_time_limit(120s)
  tab = open_game()
  tab.click("Undress all")
  for runner in 2..=4 { give(tab, runner, :balloons) }

  run_to_finish(tab)
  expect tab.stored_keys(:local).sorted() == ["boat", "pennants", "team/tug"]
  for key in ["boat", "team/tug"] { tab.store(:local, key, "\{nonsense") }

  tab.reload()
  expect shown(tab) == ("The Puffin", opening_team)
  expect tab.texts(css(".won")) == ["Clear the boat (won)"]
}

test "what's saved is read team by team, and can't dress one in more than its heap holds" {
  tab = open_blank_tab()
  tab.store(:local, "pennants", `{"won":["paddler dare"]}`)
  tab.store(:local, "boat", "paddler")
  tab.store(:local, "team/paddler", List.filled(7, "balloons").join("-"))
  tab.store(:local, "team/liner", "pepper.chicken------magnet")
  tab.visit("/")
  expect shown(tab) == ("The Duchess", "------") and tab.is_visible("The Duchess, 1 won")
  choose(tab, :liner)
  expect shown(tab).1 == "pepper chicken------magnet"
}

test "if the browser can't save, play goes on, and each boat keeps its team until a reload" {
  set_time_limit(120s)
  tab = open_game()
  tab.set_storage_full(true)
  give(tab, 0, :umbrella)
  choose(tab, :paddler)
  give(tab, 3, :balloons)
  choose(tab, :tug)
  expect shown(tab).1 == "umbrella" + opening_team and tab.stored_keys(:local) == []
  tab.click("Pull the lever")
  wait(1500ms)
  expect tab.is_visible("The Puffin is 20 seconds away")
  choose(tab, :paddler)
  expect shown(tab).1 == "---balloons---"
}

test "if the browser can't save, Undo still brings back the team that a link's had replaced" {
  set_time_limit(120s)
  tab = with_devs_balloons_saved()
  tab.visit(tuba_link)
  tab.set_storage_full(true)
  give(tab, 1, :cape)
  tab.click("Undo")
  choose(tab, :tug)
  choose(tab, :paddler)
  expect shown(tab).1 == "---balloons---"
}

test "two tabs that dress different boats keep both teams, and don't disturb each other" {
  set_time_limit(120s)
  (first, second) = (open_game(), open_game())
  choose(second, :paddler)
  give(first, 0, :umbrella)
  give(second, 3, :balloons)
  expect shown(first) == ("The Puffin", "umbrella" + opening_team)
  choose(first, :paddler)
  choose(second, :tug)
  expect shown(first).1 == "---balloons---" and shown(second).1 == "umbrella" + opening_team
}

type Step =
  | put_on(runner: Runner, piece: Piece)
  | undress
  | undo
  | choose(heat: Heat)
  | follow_link(heat: Heat)
  | copy_link
  | reload
  | come_back

// The first three boats' heaps all have these.
const staples: List<Piece> = [:umbrella, :balloons, :armor]

// The teams and the boat that the player has chosen, and those that are shown. A reload changes
// none, but forgets the earlier teams that Undo goes back through. Each of those is what was shown
// before a change, and what was the player's own.
data Model {
  own: List<Kit> = Heat.all.map(heat => heat.opening_kit()),
  own_heat: Heat = :tug,
  heat: Heat = :tug,
  kit: Kit = Heat.tug.opening_kit(),
  earlier: List<(Kit, Kit)> = [],
}

fn Model.wear(edit self, take kit: Kit) {
  if kit == @kit { return }
  @earlier.push((@kit, @own[Int(@heat)]))
  @keep(kit, kit)
}

fn Model.keep(edit self, take kit: Kit, take own: Kit) {
  @own[Int(@heat)] = own
  @own_heat = @heat
  @kit = kit
}

fn Model.go_to(edit self, heat: Heat) {
  self = Model { own: @own, own_heat: heat, heat, kit: @own[Int(heat)] }
}

// This goes by the keyboard, which the simulated browser can do without Chromium.
fn take_step(tab: BrowserTab, edit model: Model, step: Step) {
  match step {
    :put_on(runner, piece) => {
      tab.press_in(in_heap(piece), "enter")
      tab.press("{runner + 1}")
      var kit = copy model.kit
      kit.put_on(runner, piece)
      model.wear(kit)
    }
    :undress => {
      tab.click("Undress all")
      model.wear(Kit(model.heat.stock()))
    }
    :undo => {
      tab.press("u")
      if model.earlier.pop() is some((kit, own)) { model.keep(kit, own) }
    }
    :choose(heat) => {
      choose(tab, heat)
      if heat != model.heat { model.go_to(heat) }
    }
    :follow_link(heat) => {
      tab.visit("/?boat={heat.name}&team=umbrella------")
      model.heat = heat
      model.kit = Kit(model.heat.stock())
      model.kit.put_on(0, :umbrella)
      model.earlier.clear()
    }
    :copy_link => { tab.click("Copy link") }
    :reload => {
      tab.reload()
      model.earlier.clear()
    }
    :come_back => {
      tab.visit("/")
      model.go_to(model.own_heat)
    }
  }
}

fn any_step(edit dice: random.Rng) -> Step {
  heat = Heat.all[dice.below(3)]
  steps: List<Step> = [
    :put_on(dice.below(3), staples[dice.below(3)]),
    :put_on(0, :umbrella),
    :undress,
    :undo,
    :undo,
    :undo,
    :choose(heat),
    :choose(heat),
    :follow_link(heat),
    :copy_link,
    :reload,
    :reload,
    :come_back,
  ]
  steps[dice.below(steps.size)]
}

// Loading the page is slow, so this takes a few long walks in place of many generated ones.
test "no run of links, reloads and changes loses a team that was chosen" {
  set_time_limit(240s)
  var dice = random.new(each(1, 2)), model = Model {}
  tab = open_game()
  for _ in 0..65 {
    take_step(tab, edit model, any_step(edit dice))
    expect shown(tab) == (model.heat.title, team_code.write(model.kit).replace(".", " "))
    expect tab.is_disabled("Undo") == model.earlier.is_empty()
    expect Heat.all.map(heat => saved_team(tab, heat)) == model.own.map(team_code.write)
  }
}

fn saved_team(tab: BrowserTab, heat: Heat) -> Text {
  tab.stored(:local, "team/{heat.name}") else team_code.write(heat.opening_kit())
}

test "however a team was opened, undoing every change leaves the saved one as it was before them" {
  set_time_limit(240s)
  (address, undone_address) = each(
    ("/", "/"),
    (team_link, team_link),
    (rescue_link, team_link),
    ("/?boat=tug&team=umbrella------", "/?boat=tug&team=umbrella------"),
  )

  var dice = random.new(address.size)
  tab = open_game(address)
  tab.press("r")
  first = team_drawn(tab)
  for round in 0..4 {
    // After the first round, another tab has saved a team since this one was opened.
    if round > 0 {
      tab.store(:local, "team/tug", "{"-".repeat(round)}cape{"-".repeat(6 - round)}")
    }

    before = saved_team(tab, :tug)
    for _ in 0..=dice.below(3) {
      tab.press_in(in_heap(:balloons), "enter")
      tab.press("{dice.below(4) + 1}")
      if dice.below(3) == 0 { tab.click("Undress all") }
    }

    expect tab.is_enabled("Undo")
    while tab.is_enabled("Undo") {
      expect saved_team(tab, :tug).replace(".", " ") == team_drawn(tab) and tab.address() == "/"
      tab.press("u")
    }

    expect (saved_team(tab, :tug), team_drawn(tab), tab.address())
      == (before, first, undone_address)
  }
}
