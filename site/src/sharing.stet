// Links to a boat and a team, or to a whole crossing.
import browser
import router
import widgets/toasts

import ./game
import ./lineup
import ./rules/heats { Heat }
import ./rules/swaps_code { most_swaps }
import ./rules/team_code
import ./watching

task follow_link {
  heat = Heat.from_name(router.query("boat") else "") else return
  kit = team_code.read_forgiving(heat.stock(), router.query("team") else "")
  lineup.show(heat, kit, is_from_link: true)
  code = router.query("swaps") else return
  match swaps_code.read(heat, kit, code) {
    some(recording) => watching.open(recording)
    none => toasts.show(
      "The swaps in this link couldn’t be read, so here’s just its boat and team.",
      duration: 10s,
    )
  }
}

// A link that's left in the address bar would be followed again at a reload.
pub fn leave_link() {
  if router.query("boat") is not none { router.replace("/") }
}

pub fn leave_crossing() {
  if router.query("swaps") is not none { link_to_team() }
}

// The boat and the team may not be saved, and a reload should still show them.
pub fn link_to_team() { put_in_address(none) }

fn put_in_address(swaps: Text?) {
  (boat, team) = (lineup.heat.name, team_code.write(lineup.kit))
  match swaps {
    some(code) => router.replace("?boat={boat}&team={team}&swaps={code}")
    none => router.replace("?boat={boat}&team={team}")
  }
}

pub action copy_link() {
  skip if running

  whole = game.finished_recording()
  swaps = if whole is some(recording) { swaps_code.write(lineup.heat, recording) } else { none }
  is_too_long = whole is not none and swaps is none
  put_in_address(swaps)
  news = if not await Clipboard.write(window.location.href) {
    "The link couldn’t be copied, but it’s in the address bar."
  } else if swaps is not none {
    "Copied a link to this whole crossing."
  } else {
    "Copied a link to this team, in the outfits that it starts in."
  }

  toasts.show(
    if is_too_long {
      "{news} A link holds up to {most_swaps} swaps, so this one has only the starting team."
    } else {
      news
    }
  )
}
