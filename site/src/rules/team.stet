// The team in midair, where the costumes meet. Each tick, cues arrive and set off reactions, which
// push on the rope and send more cues.
import math { pi }

import ./bridge { Bridge, raising_ticks }
import ./garland { Garland, Load }
import ./kit { Change, Kit }
import ./reactions { Cue, Reaction, is_dressed_for, reacts }
import ./story { Event, Signal, Story, has_source }
import ./ticks { share_of }
import ./vector { Vector }
import ./wardrobe { Outfit, Piece, Runner, team_size }

// Tubas and magnets keep time, starting just after the bridge is up.
pub const first_beat = raising_ticks + 60
pub const beat_ticks = 300

// These are measured from the waist.
pub const upright_bunch = Vector(20, -138)
pub const spines_middle = Vector(-7, -34)

const swing_speed = 900.0
const swing_ticks = 100
const bumping_distance = 92.0
const popping_distance = 78.0

// These are in kilograms.
const cape_lift = 235.0
const chicken_lift = 270.0
const steam_lift = 260.0

pub type Team {
  pub readonly kit: Kit,
  pub garland: Garland,
  pub readonly story: Story,
  pub readonly in_flight: List<Signal> = [],
  handed_at: List<List<Int>> = List.filled(team_size, List.filled(Piece.all.size, 0)),
  pub readonly tick: Int = 0,
}
  // A cue that's on its way has a source too, so the story can accept it when it arrives.
  claim every signal in @in_flight { has_source(signal, @story.events) }
  claim every event in @story.events { event.tick <= @tick }
  claim every method { is_sequel(old @story, @story, old @kit, @tick) }
  claim every method except [change] { has_only_popped(old @kit, @kit) }
  claim @handed_at.size == team_size and every ticks in @handed_at { ticks.size == Piece.all.size }

// Nobody has gained a piece, and nobody has lost one but balloons, which don't go back to the heap.
pub spec fn has_only_popped(before: Kit, after: Kit) -> Bool {
  is_same_heap = every piece: Piece { after.in_heap(piece) == before.in_heap(piece) }
  is_same_heap and every runner: Runner {
    (was, now) = (before.outfits[runner], after.outfits[runner])
    now == was or (was.has(:balloons) and now == Outfit { suit: was.suit })
  }
}

// What has happened stays as it was, and each new reaction happened at this tick, to a runner who
// wore the piece for it.
pub spec fn is_sequel(before: Story, after: Story, kit: Kit, tick: Int) -> Bool {
  before.events.size <= after.events.size and every place, event in after.events {
    if place < before.events.size {
      event == before.events[place]
    } else {
      event.tick == tick
        and if event.reaction.needs is some(piece) { kit.outfits[event.runner()].has(piece) }
    }
  }
}

pub fn Team.new(take kit: Kit) -> Team {
  Team { garland: Garland(kit.outfits), kit, story: Story() }
}

pub fn Team.change(edit self, change: Change) {
  // A swap starts no reaction, and ends only those whose piece it takes away.
  claim every runner: Runner {
    every reaction: Reaction {
      was_doing = (old self).doing(runner, reaction) is not none
      (@doing(runner, reaction) is not none)
        == (was_doing and is_dressed_for(@kit.outfits[runner], reaction))
    }
  }

  // Balloons that have just been handed over stand upright.
  claim every runner: Runner {
    if @kit.outfits[runner].has(:balloons) and not (old @kit).outfits[runner].has(:balloons) {
      identical(@bunch_offset(runner), upright_bunch)
    }
  }

  before = @kit
  @kit.apply(change)
  @handed_at = List.filled_by(team_size, runner => Piece.all.map(piece => {
    is_new = @kit.outfits[runner].has(piece) and not before.outfits[runner].has(piece)
    if is_new { @tick } else { @last_handed(runner, piece) }
  }))
}

// The tick after which a runner was last handed a piece, or 0 if that wasn't in midair.
pub fn Team.last_handed(self, runner: Runner, piece: Piece) -> Int {
  @handed_at[runner][Int(piece)]
}

pub fn Team.waist(self, runner: Runner) -> Vector { @garland.rope.waist(runner) }

// Whether the piece that reacted has been taken off since, and put back or replaced by its like.
pub fn Team.has_replaced_piece(self, event: Event) -> Bool {
  event.reaction.needs is some(piece) and @last_handed(event.runner(), piece) >= event.tick
}

// How far through a reaction a runner is, from 0 to 1. Taking the piece off ends it for good.
pub fn Team.doing(self, runner: Runner, reaction: Reaction) -> F64? {
  if not is_dressed_for(@kit.outfits[runner], reaction) { return none }
  event = try @story.ongoing(runner, reaction, @tick)
  if @has_replaced_piece(event) { return none }
  share_of(@tick - event.tick, reaction.lasts)
}

// Where the middle of a runner's balloons is, measured from their waist.
pub fn Team.bunch_offset(self, runner: Runner) -> Vector {
  event = @story.ongoing(runner, :sway, @tick) else return upright_bunch
  if @has_replaced_piece(event) { return upright_bunch }
  lean = (pi * share_of(@tick - event.tick, event.reaction.lasts)).sin()
  upright_bunch.toward(Vector(105.0 * F64(event.heading()), -75), lean)
}

// `in_steam` lists the runners who are over a smoking funnel.
pub fn Team.step(edit self, in_steam: [Runner], is_holding_on: Bool) {
  claim @tick == old @tick + 1

  @tick += 1
  if is_holding_on and @tick >= first_beat {
    for runner in 0..team_size { @find_cues(runner) }

    for runner in in_steam { @send(:steam, runner, 0) }
  }

  for signal in replace(edit @in_flight, []) {
    invariant is_sequel(old @story, @story, old @kit, @tick) and has_only_popped(old @kit, @kit)

    if signal.sent + signal.cue.travel <= @tick {
      @receive(signal)
    } else {
      @in_flight.push(signal)
    }
  }

  loads = List.filled_by(team_size, runner => @load(runner))
  @garland.step(Bridge(@tick), loads, is_holding_on: is_holding_on)
}

// Whether the balloons that are left fail to carry the team's whole weight.
pub fn Team.is_heavier_than_air(self) -> Bool { @kit.outfits.sum(outfit => outfit.weight()) > 0 }

// Hurries a fall by one more step within this tick. It ends any chain that's still going, so that
// no late sneeze is sped up with it.
pub fn Team.sink(edit self) {
  @in_flight.clear()
  @garland.sink(Bridge(@tick), @kit.outfits.map(outfit => Load(outfit)))
}

// Sends the cues that come from the beat, or from things that touch.
fn Team.find_cues(edit self, runner: Runner) {
  if (@tick - first_beat) % beat_ticks == 0 {
    @send(:breath, runner, 0)
    if @knight_in_range(runner) is some(knight) { @send(:iron, knight, runner - knight) }
  }

  for heading in [-1, 1] {
    neighbor = Runner.of(runner + heading) else continue
    if @has_spines_on(runner, neighbor) { @send(:spines, runner, heading) }
    if @swing_into(runner, neighbor) is some(swing) {
      @send(:swing, neighbor, -heading, cause: swing)
    }
  }
}

// The nearest knight that a runner's magnet can reach, if they have one.
fn Team.knight_in_range(self, runner: Runner) -> Runner? {
  if not @kit.outfits[runner].has(:magnet) { return none }
  [1, -1, 2, -2]
    .filter_map(places => Runner.of(runner + places))
    .first_where(other => @kit.outfits[other].has(:armor))
}

fn Team.has_spines_on(self, runner: Runner, neighbor: Runner) -> Bool {
  spines = @waist(runner) + spines_middle
  bunch = @waist(neighbor) + @bunch_offset(neighbor)
  @kit.outfits[runner].has(:hedgehog) and (bunch - spines).length() < popping_distance
}

// The place in the story of the swing that's carrying a runner into their neighbor, if one is.
fn Team.swing_into(self, runner: Runner, neighbor: Runner) -> Size? {
  if (@waist(neighbor) - @waist(runner)).length() > bumping_distance { return none }
  for place, event in reverse @story.events {
    if @tick - event.tick > swing_ticks { break }
    is_swing = event.reaction is :billow | :lunge
    if is_swing and event.runner() == runner and event.heading() == neighbor - runner {
      return place
    }
  }

  none
}

// Sends a cue some places along the rope. One that goes off the end is lost.
fn Team.send(edit self, cue: Cue, from: Runner, places: Int, cause: Size? = none) {
  proved require if Runner.of(from + places) is some(to) {
    -2 <= places <= 2 and has_source(Signal { cue, from, to, sent: @tick, cause }, @story.events)
  }

  // It takes armor to tug at a magnet, and a hedgehog suit to have spines.
  proved require if cue == :iron { @kit.outfits[from].has(:armor) }
  proved require if cue == :spines { @kit.outfits[from].has(:hedgehog) }

  to = Runner.of(from + places) else return
  @in_flight.push(Signal { cue, from, to, sent: @tick, cause })
}

fn Team.receive(edit self, signal: Signal) {
  proved require signal.sent + signal.cue.travel <= @tick and has_source(signal, @story.events)

  for reaction in Reaction.all {
    invariant is_sequel(old @story, @story, old @kit, @tick) and has_only_popped(old @kit, @kit)

    if not reacts(@kit.outfits[signal.to], signal.cue, reaction) { continue }
    if not @is_ready_for(signal.to, reaction) { continue }
    event = Event { tick: @tick, reaction, signal }
    cause = @story.record(event)
    @act_out(event)
    for (cue, places) in cues_from(event) { @send(cue, signal.to, places, cause: cause) }
  }
}

fn Team.is_ready_for(self, runner: Runner, reaction: Reaction) -> Bool {
  match reaction {
    // A fresh bunch of balloons can burst while the last bang is still ringing.
    :pop => true
    // An umbrella that's inside out holds no steam.
    :soar if @doing(runner, :flip) is not none => false
    else => @doing(runner, reaction) is none
  }
}

// What an event sends, and how many places along the rope.
fn cues_from(event: Event) -> List<(Cue, Int)> {
  match event.reaction {
    :oompah | :sneeze => [(:gust, 1)]
    :ring => [(:gust, event.heading())]
    :spill => [(:dust, event.heading())]
    :bristle => [(:quill, -1), (:quill, 0), (:quill, 1)]
    :pop => [(:din, -1), (:din, 0), (:din, 1)]
    :clang => [(:din, -1), (:din, 1)]
    :collide => [(:bump, event.heading())]
    :billow | :lunge | :sway | :flip | :soar | :flap => []
  }
}

// What an event does at once. Its lasting lift is in `load`.
fn Team.act_out(edit self, event: Event) {
  runner = event.runner()
  heading = event.heading()
  match event.reaction {
    :oompah => @garland.shove(runner, Vector(-260, 0))
    :sneeze => @garland.shove(runner, Vector(-200, -700))
    :billow | :lunge => @swing(runner, heading)
    :collide => @garland.shove(event.signal.from, Vector(120.0 * F64(heading), -200))
    :pop => @kit.burst_balloons(runner)
    :bristle | :sway | :ring | :clang | :flip | :soar | :spill | :flap => return
  }
}

// Throws a runner at their neighbor. They haul on the rope as they go, so that the two meet even
// when there's no slack behind.
fn Team.swing(edit self, runner: Runner, heading: Int) {
  neighbor = Runner.of(runner + heading) else return
  velocity = (@waist(neighbor) - @waist(runner)).with_length(swing_speed)
  @garland.shove(runner, velocity)
  @garland.shove(neighbor, velocity * -0.4)
}

fn Team.load(self, runner: Runner) -> Load {
  var load = Load(@kit.outfits[runner])
  if @doing(runner, :billow) is not none { load.force.y -= cape_lift }
  if @doing(runner, :flap) is not none { load.force.y -= chicken_lift }
  if @doing(runner, :soar) is not none and @doing(runner, :flip) is none {
    load.force.y -= steam_lift
  }

  load
}
