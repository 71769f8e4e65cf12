import ./bridge { raising_ticks }

// Everyone's waist, once the bridge is up and they've stopped swinging.
fn at_rest(outfits: [Outfit]) -> List<Vector> {
  var garland = Garland(outfits)
  loads = outfits.map(outfit => Load(outfit))
  for tick in 0..raising_ticks + 12 * ticks_per_second { garland.step(Bridge(tick), loads) }

  garland.rope.waists()
}

const plain = List.filled(team_size, Outfit {})

test "the team stands across the seam, and balloons lift a runner off the road" {
  var outfits = copy plain
  outfits[2].prop = :balloons
  waists = Garland(outfits).rope.waists()
  expect waists.map(waist => waist.x) == [-300.0, -200.0, -100.0, 0.0, 100.0, 200.0, 300.0]
  expect waists[5].y == -55.0 and waists[2].y < -90.0
}

test "a plain team sags evenly between the railings" {
  waists = at_rest(plain)
  for runner in 0..3 {
    expect waists[runner].y < waists[runner + 1].y
    expect waists[runner].y.is_near(waists[6 - runner].y, 1.0)
  }

  for end in [0, 6] {
    expect (waists[end] - Bridge(raising_ticks).handhold(end)).length() < 70.0
  }
}

test "three bunches of balloons arch the garland above the railings" {
  var outfits = copy plain
  for runner in 2..=4 { outfits[runner].prop = :balloons }

  expect at_rest(outfits)[3].y < Bridge(raising_ticks).handhold(0).y - 80.0
}

test "armor on any one runner, even at an end, lowers them and moves all the others" {
  var outfits = copy plain
  for runner in 0..each(0, 3, 7) { outfits[(runner + 2) % 7].prop = :balloons }

  before = at_rest(outfits)
  knight = each(0..team_size)
  outfits[knight].suit = :armor
  after = at_rest(outfits)
  expect after[knight].y > before[knight].y + 3.0
  for runner in 0..team_size { expect (after[runner] - before[runner]).length() > 0.2 }
}

test "any piece on any runner of a plain team moves all seven, however light it is" {
  before = at_rest(plain)
  (piece, wearer) = (each(wardrobe.Piece.all), each(0..team_size))
  var outfits = copy plain
  outfits[wearer] = Outfit {}.changed(piece.slot, piece)
  after = at_rest(outfits)
  expect (after[wearer].y < before[wearer].y) == (piece == :balloons)
  for runner in 0..team_size { expect (after[runner] - before[runner]).length() > 0.001 }
}

test "a team that lets go ends up afloat in the river" {
  var garland = Garland(plain)
  loads = plain.map(outfit => Load(outfit))
  for tick in 0..3 * raising_ticks {
    garland.step(Bridge(tick), loads, is_holding_on: tick < raising_ticks)
  }

  for waist in garland.rope.waists() { expect waist.y.is_near(water_level + 27.0, 1.0) }
}

test "whatever the team wears, a change of weight moves every runner" (
  props: [wardrobe.Piece?; 7],
  knight: Runner,
) {
  var outfits = props.map(piece => Outfit {}.changed(piece?.slot else :prop, piece))
  outfits[knight].suit = none
  before = at_rest(outfits)
  outfits[knight].suit = :armor
  after = at_rest(outfits)
  for runner in 0..team_size { expect (after[runner] - before[runner]).length() > 0.02 }
}

test "a team that elbows itself apart doesn't drift out of the picture" {
  var outfits = copy plain
  outfits[0].prop = :balloons
  outfits[each(1..team_size)].suit = :armor
  var garland = Garland(outfits)
  loads = outfits.map(outfit => Load(outfit))
  for tick in 0..60 * ticks_per_second {
    garland.step(Bridge(tick), loads, is_holding_on: tick < raising_ticks)
  }

  for waist in garland.rope.waists() { expect waist.x.abs() < bridge.leaf_length }
}

// The river is at 120, and soles are 55 below the waist.
expect not is_in_river(Vector(0, 65)) and is_in_river(Vector(0, 65.001))
expect is_in_river(Vector(-390, 200)) and not is_in_river(Vector(390, -55))
