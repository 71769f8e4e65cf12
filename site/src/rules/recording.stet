// A crossing, with all that it takes to play it again: the outfits that it started in, and each
// swap.
import ./boats { Boat }
import ./crossing { Crossing }
import ./kit { Change, Kit }

// A swap comes after the reactions of its tick.
pub data Swap { tick: Int, change: Change }

pub type Recording {
  pub readonly starting_kit: Kit,
  pub readonly swaps: List<Swap>,
  pub readonly crossing: Crossing,
}
  // The swaps are in order, and none is still to come.
  claim every place, swap in @swaps {
    0 <= swap.tick <= @crossing.team.tick
      and every earlier in 0..place { @swaps[earlier].tick <= swap.tick }
  }
  // However the crossing got here, it's just what those swaps make of it when played from the
  // lever.
  claim identical(
    from_lever(@crossing.boat, @starting_kit, @swaps, @crossing.team.tick),
    some(@crossing),
  )
  // No swap is forgotten, and nothing that's done later changes a moment that has gone by.
  claim every method {
    identical(@starting_kit, old @starting_kit) and (old @swaps).is_prefix_of(@swaps)
  }
  claim every method {
    every past: Recording {
      if is_moment_of(past, old self) and past.tick() < old @tick() { is_moment_of(past, self) }
    }
  }

// The crossing as it stands at a tick, if it has had these swaps. It's none only if a call on the
// way doesn't return.
spec fn from_lever(boat: Boat, kit: Kit, swaps: [Swap], tick: Int) -> Crossing? {
  decreases (max(tick, 0), swaps.size)

  if swaps.last() is some(swap) and swap.tick >= tick {
    changed(try from_lever(boat, kit, swaps[..swaps.size - 1], tick), swap.change)
  } else if tick > 0 {
    stepped(try from_lever(boat, kit, swaps, tick - 1))
  } else {
    lined_up(boat, kit)
  }
}

// A claim can't call a method that edits, so `from_lever` has these.
fn lined_up(boat: Boat, kit: Kit) -> Crossing? { Crossing(boat, kit) }

fn stepped(take crossing: Crossing) -> Crossing? {
  crossing.step()
  crossing
}

fn changed(take crossing: Crossing, change: Change) -> Crossing? {
  crossing.change(change)
  crossing
}

pub fn Recording.new(boat: Boat, kit: Kit) -> Recording {
  claim result.tick() == 0 and result.swaps.is_empty()
  claim result.crossing.boat == boat and identical(result.starting_kit, kit)

  Recording { starting_kit: kit, swaps: [], crossing: Crossing(boat, kit) }
}

pub fn Recording.tick(self) -> Int { @crossing.team.tick }

pub fn Recording.step(edit self) {
  claim @tick() == old @tick() + 1 and @swaps == old @swaps

  // So whatever was on show as a tick ended is a moment of the finished recording.
  claim is_moment_of(old self, self)

  @crossing.step()
}

// Makes a swap and records it, unless it's too late or there's no such swap to make.
pub fn Recording.change(edit self, change: Change) {
  claim if old @crossing.outcome == :undecided and old @crossing.team.kit.allows(change) {
    @swaps == old @swaps + [Swap { tick: old @tick(), change }]
      and @crossing.swap_count == old @crossing.swap_count + 1
  } else {
    identical(self, old self)
  }

  if @crossing.outcome == :undecided and @crossing.team.kit.allows(change) { @make(change) }
}

fn Recording.make(edit self, change: Change) {
  @swaps.push(Swap { tick: @tick(), change })
  @crossing.change(change)
}

// Whether this is how `whole` stood at one of its ticks, with the swaps up to and at that tick
// made, and none of the later ones.
pub spec fn is_moment_of(moment: Recording, whole: Recording) -> Bool {
  moment.crossing.boat == whole.crossing.boat
    and identical(moment.starting_kit, whole.starting_kit)
    and moment.tick() <= whole.tick()
    and moment.swaps.is_prefix_of(whole.swaps)
    and every place in moment.swaps.size..whole.swaps.size {
      whole.swaps[place].tick > moment.tick()
    }
}

pub fn Recording.first_moment(self) -> Recording {
  claim is_moment_of(result, self) and result.tick() == 0

  var moment = Recording(@crossing.boat, @starting_kit)
  moment.catch_up(@swaps)
  moment
}

// Moves on to the next moment of `whole`, if it has one.
pub fn Recording.follow(edit self, whole: Recording) {
  claim if is_moment_of(old self, whole) {
    is_moment_of(self, whole) and @tick() == min(old @tick() + 1, whole.tick())
  }

  if @tick() >= whole.tick() { return }
  @step()
  @catch_up(whole.swaps)
}

// Makes those of the swaps that have come due.
fn Recording.catch_up(edit self, swaps: [Swap]) {
  while swaps.get(@swaps.size) is some(swap) and swap.tick == @tick() { @make(swap.change) }
}

// However a tick of a recording is reached, the crossing is the same there in every detail. A
// recording is its own last moment, so a replay ends just as the crossing did.
pub proof fn one_moment_per_tick(one: Recording, other: Recording, whole: Recording) {
  require is_moment_of(one, whole), is_moment_of(other, whole), one.tick() == other.tick()

  claim identical(one.crossing, other.crossing) and one.swaps == other.swaps
  claim if one.tick() == whole.tick() { identical(one.crossing, whole.crossing) }
}
