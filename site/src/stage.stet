// The picture of the bridge.
import ./art/effects { Aftermath, Antics }
import ./art/figures { RopedTeam }
import ./art/finish_line { FinishLine }
import ./art/pose { poses_in }
import ./art/scenery
import ./art/steamers { Clearance, Steam, Steamer }
import ./art/thumbnails { Lettering }
import ./captions { Captions }
import ./dressing { Targets }
import ./game
import ./results { Results }
import ./rules/bridge { Bridge, raising_ticks }
import ./rules/ticks { eased, share_of }

// The view starts close to the team, and draws back as the bridge rises.
fn view_box(tick: Int) -> Text {
  width = 880.0 + 310.0 * eased(share_of(tick, raising_ticks * 2 / 3))
  height = width * 0.85
  "{-width / 2.0} {205.0 - height} {width} {height}"
}

pub view Stage() {
  // This comes first, so that a runner who flies past is drawn over it.
  if game.is_watching { <h2 class="replay-mark"><Lettering words="Replay"/></h2> }
  if game.phase == :finishing {
    <svg
      class="scene"
      viewBox="-440 -660 880 748"
      preserveAspectRatio="xMidYMax meet"
      role="img"
      aria-label="The team crosses the finish line"
    >
      <FinishLine crossing={game.crossing} clock={game.clock}/>
    </svg>
    <Results/>
  } else {
    <Scene/>
  }
  if game.is_in_midair { <Captions/> }
}

view Scene() {
  live is_through = game.crossing.outcome is :cleared(_)

  <svg
    class="scene"
    viewBox={view_box(game.now)}
    preserveAspectRatio="xMidYMax meet"
    role="img"
    aria-label="Seven runners, roped together on a drawbridge"
  >
    <scenery.Backdrop/>
    if game.crossing.outcome == :undecided {
      <Clearance boat={game.crossing.boat} is_labeled={game.now == 0}/>
    }
    if game.crossing.has_plumes() { <Steam boat={game.crossing.boat} tick={game.now}/> }
    if not @is_through { <Steamer crossing={game.crossing} clock={game.clock}/> }
    <scenery.Drawbridge degrees={Bridge(game.now).degrees}/>
    <RopedTeam poses={poses_in(game.crossing, game.clock)}/>
    <Antics team={game.crossing.team}/>
    <scenery.River/>
    if @is_through { <Steamer crossing={game.crossing} clock={game.clock}/> }
    <Aftermath crossing={game.crossing}/>
    if game.can_dress { <Targets/> }
  </svg>
}
