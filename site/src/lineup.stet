// The boat that's chosen, and the team that's lined up for it on the closed bridge. Only this file
// decides when they're saved.
import ./game
import ./rules/bridge_undo { BridgeUndo }
import ./rules/heats { Heat }
import ./rules/kit { Change, Kit }
import ./saved_teams
import ./sharing

pub var heat = saved_teams.last_heat()

// The team is the latest in Undo's history, and is kept nowhere else.
var history = BridgeUndo(saved_teams.kit_for(@heat))

// What the team wears on the closed bridge, before any swaps or pops in midair.
pub live kit = @history.worn()
pub live can_undo = @history.can_undo()

pub fn change(wanted: Change) {
  if not @kit.allows(wanted) { return }
  var dressed = @kit
  dressed.apply(wanted)
  wear(dressed)
}

pub fn undress() {
  wear(Kit(@heat.stock()))
  game.close_bridge()
}

// Only a change is saved, since the team may be a link's, which mustn't replace the player's own.
fn wear(take dressed: Kit) {
  if dressed == @kit { return }
  @history.wear(dressed, saved: saved_teams.kit_for(@heat))
  save()
}

pub fn undo() {
  @history.undo()
  save()

  // A link's team isn't the one that's saved, so a reload needs the link to show it.
  if @history.is_at_links_team() { sharing.link_to_team() }
}

fn save() {
  saved_teams.keep_team(@heat, @history.to_save())
  return_here_on_reload()
}

fn return_here_on_reload() {
  saved_teams.keep_heat(@heat)
  sharing.leave_link()
}

pub fn choose(chosen: Heat) {
  claim saved_teams.keep_team never called

  if chosen == @heat { return }
  show(chosen, saved_teams.kit_for(chosen), is_from_link: false)
  return_here_on_reload()
}

// Puts a team on the closed bridge, with nothing to undo, and saves nothing.
pub fn show(shown: Heat, take dressed: Kit, is_from_link: Bool) {
  claim never uses Storage

  @heat = shown
  @history = BridgeUndo(dressed, is_from_link: is_from_link)
  game.close_bridge()
}

pub fn start_over() {
  game.close_bridge()
  sharing.leave_crossing()
}
