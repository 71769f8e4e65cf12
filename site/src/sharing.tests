import test_tabs { BrowserTab, becomes_true, css, wait }

import ./helpers {
  drawn_on, give, go_on_to_finish, go_to, heat_tab, moment_shown, open_game, open_on_small_laptop,
  opening_team, pennants_listed, rescue_link, rescued, run_to_finish, team_drawn, team_link,
  time_shown, tuba_link,
}
import ./rules/recording { Recording }

with test_tabs

const unreadable = "The swaps in this link couldn’t be read, so here’s just its boat and team."

fn has_copied(tab: BrowserTab, link: Str) -> Bool {
  (tab.copied() else "").ends_with(link) and tab.address() == link
}

test "a link has the starting outfits, even once the balloons have burst" {
  set_time_limit(120s)
  tab = open_game()
  tab.click("Pull the lever")
  wait(6s)
  tab.click("Copy link")
  expect drawn_on(tab, 4) == "armor" and has_copied(tab, team_link)
  go_on_to_finish(tab)
  tab.click("Copy link")
  expect has_copied(tab, team_link + "&swaps=bc181753")
}

test "a link that's cut inside its team opens what can be read, with no warning" {
  set_time_limit(120s)
  tab = open_on_small_laptop()
  tab.click("Copy link")
  expect tab.is_visible("Copied a link to this team, in the outfits that it starts in.")
  expect has_copied(tab, team_link) and tab.has_text(css(".toasts"), "link")
  tab.visit("/?boat=tug&team=-tuba-cape-hedgehog-balloons.arm")
  expect team_drawn(tab) == "-tuba-cape-hedgehog-balloons--"
  expect tab.texts(css(".toasts")).join("") == "" and tab.stored_keys(:local) == []
}

test "a friend's link brings the boat and the team, who win what they won for the friend" {
  tab = open_game(
    "/?boat=paddler&team=tuba.cape-umbrella-balloons-umbrella-umbrella-tuba.armor-cape"
  )
  expect drawn_on(tab, 0) == "tuba cape"
  run_to_finish(tab)
  expect tab.is_visible("All seven cleared the Duchess, and finish bone dry.")
  expect pennants_listed(tab).size == 3 and tab.is_visible("The Duchess, 3 won")
}

test "a link to no boat opens the usual first screen" {
  tab = open_game("/?boat=ark&team=armor")
  expect drawn_on(tab, 0) == "" and drawn_on(tab, 1) == "tuba"
}

test "the finish line and any moment of the replay give a link to the whole crossing" {
  set_time_limit(120s)
  tab = rescued()
  tab.click("Copy link")
  expect has_copied(tab, rescue_link) and tab.is_visible("Copied a link to this whole crossing.")
  tab.set_clipboard("")
  tab.click("Watch again")
  go_to(tab, 100)
  tab.click("Copy link")
  expect has_copied(tab, rescue_link) and time_shown(tab) == "0.83"
}

test "watching a link wins and saves nothing, but taking it over wins pennants" {
  set_time_limit(120s)
  tab = open_game(rescue_link)
  wait(1s)
  expect tab.is_visible("Replay") and time_shown(tab) == "0.00" and team_drawn(tab) == opening_team
  tab.click("Play")
  tab.click("Full steam")
  expect becomes_true(9s, () => tab.is_visible("The crossing is over."))
  tab.click("Done")
  expect tab.is_visible("Clean over!") and tab.is_visible("The Puffin, 0 won")
  tab.reload()
  expect tab.is_visible("The Puffin, 0 won") and tab.stored_keys(:local) == []
  go_to(tab, 1800)
  tab.click("Take over")
  go_on_to_finish(tab)
  expect tab.is_visible("The Puffin, 2 won") and tab.stored_keys(:local) == ["pennants"]
}

test "a link whose swaps are cut short or impossible opens only its team, and says so" {
  set_time_limit(120s)

  // The second has the right checksum, and gives Ada a bunch that the heap doesn't have.
  tab = open_game(
    each(
      "{rescue_link[..rescue_link.size - 1]}",
      rescue_link.replace("fc0ad0d4", "840.balloons.1-643720f2"),
      team_link + "&swaps=",
      team_link + "&swaps",
    )
  )

  expect tab.is_visible("Pull the lever") and team_drawn(tab) == opening_team
  expect tab.is_visible(unreadable) and tab.stored_keys(:local) == []
  tab.visit(tuba_link)
  expect tab.is_visible("Pull the lever") and team_drawn(tab) == "tuba------"
  expect not tab.is_visible(unreadable)
}

test "a crossing's team replaces the saved one only once an outfit is changed on the bridge" {
  set_time_limit(120s)
  (is_changed, saved) = each((false, "------"), (true, "umbrella" + opening_team))
  tab = open_game()
  tab.click("Undress all")
  tab.visit(rescue_link)
  tab.click("Full steam")
  wait(3s)
  tab.click("Start over")
  expect tab.is_visible("Pull the lever") and team_drawn(tab) == opening_team
  if is_changed { give(tab, 0, :umbrella) }
  tab.visit("/")
  expect team_drawn(tab) == saved
}

test "taking over, or any way back to the closed bridge, takes the crossing out of the address" {
  set_time_limit(180s)
  (buttons, address, team) = each(
    ("Take over", team_link, opening_team),
    ("Start over", team_link, opening_team),
    ("Done;Try again", team_link, opening_team),
    ("Done;Next boat", "/", "------"),
    (heat_tab(:liner), "/", "------"),
  )

  tab = open_game()
  tab.click("Undress all")
  tab.visit(rescue_link)
  for button in buttons.split(';') {
    expect tab.address() == rescue_link
    wait(1s)
    tab.click(button)
  }

  expect tab.address() == address
  tab.reload()
  expect tab.is_visible("Pull the lever") and team_drawn(tab) == team
}

test "a crossing that's taken over from a link has the kept swaps and the new ones in its own" {
  set_time_limit(120s)
  tab = open_game(rescue_link)
  go_to(tab, 900)
  tab.click("Take over")
  give(tab, 0, :umbrella)
  go_on_to_finish(tab)
  tab.click("Copy link")
  expect tab.address().contains("swaps=840.4.suit-840.balloons.3-840.balloons.5-900.umbrella.1-")
  tab.reload()
  go_to(tab, 900)
  expect moment_shown(tab) == ("7.50", "Ada takes the umbrella from the heap.")
}

test "a link holds 200 swaps, and with one more it shares only the team and says so" {
  set_time_limit(120s)
  var recording = Recording(:puffin, Heat.tug.opening_kit())
  for i in 0..200 { recording.change(:trade(2 - i % 2, 1 + i % 2, :suit)) }

  while not recording.crossing.is_over() { recording.step() }

  link = "{team_link}&swaps={swaps_code.write(:tug, recording) else ""}"
  tab = open_game(link)
  expect moment_shown(tab).1.split_text("hands the cape").size == 201
  tab.click("Copy link")
  expect has_copied(tab, link)
  tab.click("Take over")
  give(tab, 0, :umbrella)
  go_on_to_finish(tab)
  tab.click("Copy link")
  expect has_copied(tab, team_link)
  expect tab.has_text(
    css(".toasts"),
    "A link holds up to 200 swaps, so this one has only the starting team.",
  )
  tab.click("Watch again")
  tab.press("b")
  expect moment_shown(tab).1.ends_with("Ada takes the umbrella from the heap.")
}
