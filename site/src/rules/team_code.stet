// A team's outfits as text for a link or a save, such as "-tuba-cape--balloons.armor--". A link to
// a whole crossing has its swaps too, which are in swaps_code.stet.
import ./kit { Kit }
import ./wardrobe { Piece, Runner, Slot }

pub fn write(kit: Kit) -> Text {
  kit.outfits
    .map(outfit => Slot.all.filter_map(slot => outfit.at(slot)).map(piece => piece.name).join("."))
    .join("-")
}

// Anyone can edit a link, so this skips what it can't read, and what the stock doesn't have.
pub fn read_forgiving(take stock: List<Piece>, code: Str) -> Kit {
  var kit = Kit(stock)
  for place, outfit in code.split('-').list() {
    runner = Runner.of(place) else break
    for name in outfit.split('.') {
      if Piece.from_name(name) is some(piece) { kit.put_on(runner, piece) }
    }
  }

  kit
}

// A save is read in full or not at all. This gives none unless the code is just what `write` gives
// for a team that this stock can dress.
pub fn read_exact(take stock: List<Piece>, code: Str) -> Kit? {
  claim if result is some(kit) { kit.stock == old stock and write(kit) == code }

  kit = read_forgiving(stock, code)
  if write(kit) == code { kit } else { none }
}
