// Each piece's advice, and the tip that shows it in the heap. tips.css says where the tip goes.
import widgets/tooltips

import ./rules/wardrobe { Piece }

pub table advice_on(piece: Piece) -> Str {
  :balloons => "Balloons lift about three runners. Keep them away from hedgehogs."
  :umbrella => "An umbrella soars in a funnel’s steam, unless a gust turns it inside out."
  :tuba     => "A tuba blows a gust at the next runner to the right, again and again."
  :magnet   => "A magnet flings its runner at any armor within two places."
  :pepper   => "A gust or a bump sends pepper on to the next runner, who sneezes a gust."
  :cape     => "A gust fills a cape, which lifts its runner and swings them into the next."
  :hedgehog => "A hedgehog who’s bumped or peppered shoots quills both ways, and up."
  :armor    => "Armor is heavy. It bounces gusts back, and clangs when it’s bumped."
  :chicken  => "A chicken flies when it’s startled by a bang, a clang, a bump or a quill."
}

pub view Tips() {
  <tooltips.Tooltips popup_class="advice"/>
}
