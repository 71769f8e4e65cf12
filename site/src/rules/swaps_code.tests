import ./helpers { recorded, rescue }

const opening = Heat.tug.opening_kit()

fn code_of(swaps: [Swap]) -> Text {
  write(:tug, recorded(:puffin, opening, swaps)) else panic("there are too many swaps")
}

// Reads swaps whose checksum is right, so that only the rules can refuse them.
fn is_read(swaps: Str) -> Bool {
  read(:tug, opening, signed(:tug, opening, swaps.words().list().map(part => "{part}"))) is not none
}

test "any crossing reads back as it was played" (heat: Heat, changes: List<(u8, Change)>) {
  set_time_limit(120s)
  swaps = changes.map(((when, change)) => Swap { tick: Int(when) % 32 * 85, change })
  recording = recorded(heat.boat, heat.opening_kit(), swaps)
  expect read(heat, heat.opening_kit(), write(heat, recording) else "") == recording
}

// Links that have been shared have to go on working.
test "the code of a crossing never changes" {
  expect code_of(rescue + [Swap { tick: 900, change: :trade(1, 0, :prop) }])
    == "840.4.suit-840.balloons.3-840.balloons.5-900.2.prop.1-b8c0024d"
  expect code_of([]) == "bc181753"
}

test "a code that's cut short anywhere, or has any character lost or wrong, isn't read" {
  set_time_limit(120s)
  code = code_of(rescue)
  expect read(:tug, opening, code) is not none
  for at in 0..code.size {
    (start, rest) = (code[..at], code[at + 1..])
    wrong = if code[at] == '1' { "2" } else { "1" }
    for damaged in ["{start}", "{start}{rest}", "{start}{wrong}{rest}"] {
      expect read(:tug, opening, damaged) is none
    }
  }

  expect read(:tug, opening, code.replace("840.balloons.3-", "")) is none
}

test "a code isn't read for another team or another heat" {
  expect read(:tug, Kit(Heat.tug.stock()), code_of([])) is none
  plain = Kit(Heat.liner.stock())
  code = write(:liner, recorded(:colossus, plain, [])) else ""
  expect read(:liner, plain, code) is not none
  expect read(:jumble, Kit(Heat.jumble.stock()), code) is none
}

test is_read {
  "840.4.suit 840.balloons.3 840.balloons.5" => true
  "840.4.suit 840.balloons.3 840.balloons.5 840.balloons.1" => false
  // Edie's balloons pop at 659, and the boat hits at 2555.
  "658.5.prop"                               => true
  "659.5.prop"                               => false
  "659.5.prop.2"                             => false
  "2554.umbrella.1"                          => true
  "2555.umbrella.1"                          => false
  "0.umbrella.1 0.1.prop"                    => true
  "0.1.prop 0.umbrella.1"                    => false
  "9.umbrella.1 8.2.prop"                    => false
  "9.balloons.5"                             => false
  "9.2.prop.2"                               => false
  "9.magnet.1"                               => false
  "9.jetpack.1"                              => false
  "9.umbrella.0"                             => false
  "9.umbrella.8"                             => false
  "-9.umbrella.1"                            => false
  "9223372036854775807.umbrella.1"           => false
  "99999999999999999999999.umbrella.1"       => false
}

test "a link holds 200 swaps, and no more" {
  count = each(200, 201)
  swaps =
    List.filled_by(count, i => Swap { tick: i * 10, change: :trade(2 - i % 2, 1 + i % 2, :suit) })
  recording = recorded(:puffin, opening, swaps)
  expect recording.swaps.size == count and (write(:tug, recording) is none) == (count > 200)
  expect is_read(swaps.map(write_swap).join(" ")) == (count <= 200)
}

test "no text makes the reader panic" (code: Text) { expect read(:tug, opening, code) is none }
