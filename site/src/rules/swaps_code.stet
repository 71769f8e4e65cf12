// A crossing's swaps as text for a link, such as "840.4.suit-840.balloons.3-900.2.prop.1-bd4a6a0a".
// Each has its tick, and names runners by their race numbers. There, Dev's suit goes in the heap,
// Cleo gets balloons from it, and Bert's prop goes to Ada. The last part is a checksum.
import crc

import ./heats { Heat }
import ./kit { Change, Kit }
import ./recording { Recording, Swap }
import ./team_code
import ./wardrobe { Piece, Runner, Slot }

pub const most_swaps = 200

pub fn write(heat: Heat, recording: Recording) -> Text? {
  claim (result is none) == (recording.swaps.size > 200)

  if recording.swaps.size > most_swaps { return none }
  signed(heat, recording.starting_kit, recording.swaps.map(write_swap))
}

// A wrong digit, or a runner who has lost a piece, would otherwise show some other crossing.
fn signed(heat: Heat, kit: Kit, parts: [Text]) -> Text {
  swaps = parts.map(part => "{part}-").join("")
  swaps + crc.crc32(0, "{heat.name} {team_code.write(kit)} {swaps}").hex(8)
}

fn write_swap(swap: Swap) -> Text {
  match swap.change {
    :put_on(runner, piece) => "{swap.tick}.{piece.name}.{runner + 1}"
    :take_off(runner, slot) => "{swap.tick}.{runner + 1}.{slot.name}"
    :trade(one, other, slot) => "{swap.tick}.{one + 1}.{slot.name}.{other + 1}"
  }
}

// Plays the whole crossing, and gives it only if that has just this code. So it's none if the code
// is damaged, or if any swap couldn't be made at its tick.
pub fn read(heat: Heat, kit: Kit, code: Str) -> Recording? {
  claim if result is some(recording) {
    write(heat, recording) == code and recording.swaps.size <= 200
  }

  claim if result is some(recording) {
    recording.crossing.boat == heat.boat
      and recording.starting_kit == kit
      and recording.crossing.is_over()
  }

  recording = played(heat, kit, code.split('-').list().filter_map(read_swap))
  if write(heat, recording) == code { recording } else { none }
}

fn played(heat: Heat, kit: Kit, swaps: [Swap]) -> Recording {
  var recording = Recording(heat.boat, kit), next = 0
  while not recording.crossing.is_over() {
    if swaps.get(next) is some(swap) and swap.tick == recording.tick() {
      recording.change(swap.change)
      next += 1
    } else {
      recording.step()
    }
  }

  recording
}

fn read_swap(code: Str) -> Swap? {
  words = code.split('.').list()
  change: Change = match words[1..] {
    [piece, runner] if Piece.from_name(piece) is some(given) => :put_on(try numbered(runner), given)
    [runner, slot] => :take_off(try numbered(runner), try Slot.from_name(slot))
    [one, slot, other] => :trade(try numbered(one), try numbered(other), try Slot.from_name(slot))
    else => return none
  }

  Swap { tick: try words[0].to_int(), change }
}

fn numbered(race_number: Str) -> Runner? {
  Runner.of(try (try race_number.to_int()).checked_sub(1))
}
