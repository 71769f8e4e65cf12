// Links to a boat and a team.
import browser
import router
import widgets/toasts

import ./game
import ./rules/heats { Heat }
import ./rules/team_code

task follow_link {
  heat = Heat.from_name(router.query("boat") else "") else return
  game.show(heat, team_code.dress(heat.stock(), router.query("team") else ""))
}

// A link that's left in the address bar would be followed again at a reload.
pub fn leave_link() {
  if router.query("boat") is not none { router.replace("/") }
}

pub action copy_link() {
  skip if running

  team = team_code.write(game.starting_kit)
  router.replace("?boat={game.heat.name}&team={team}")
  if await Clipboard.write(window.location.href) {
    toasts.show("Copied a link to this team, in the outfits that it starts in.")
  } else {
    toasts.show("The link couldn’t be copied, but it’s in the address bar.")
  }
}
