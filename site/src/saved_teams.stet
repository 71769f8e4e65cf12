// Each boat's starting outfits, and which boat is chosen, which are kept in the browser. Each has a
// key of its own, so that a team that's damaged, or changed in another tab, costs no other.
import ./rules/heats { Heat }
import ./rules/kit { Kit }
import ./rules/team_code

const heat_key = "boat"

// The codes of teams that the browser has refused to save, which last until a reload.
var unsaved = Map<Heat, Text>()

fn team_key(heat: Heat) -> Text { "team/{heat.name}" }

pub fn last_heat() -> Heat {
  Heat.from_name(Storage.get(:local, heat_key) else "") else :tug
}

pub fn kit_for(heat: Heat) -> Kit {
  // Whatever is saved, the team is dressed from this heat's own heap.
  claim result.stock == heat.stock()

  code = @unsaved.get(heat) else Storage.get(:local, team_key(heat)) else ""
  team_code.read_exact(heat.stock(), code) else heat.opening_kit()
}

pub fn keep_heat(heat: Heat) { _ = Storage.set(:local, heat_key, heat.name) }

pub fn keep_team(heat: Heat, kit: Kit) {
  code = team_code.write(kit)
  if Storage.set(:local, team_key(heat), code) {
    _ = @unsaved.swap_remove(heat)
  } else {
    @unsaved[heat] = code
  }
}
