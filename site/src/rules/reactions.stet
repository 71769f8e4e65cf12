// What each costume does when something reaches it.
import ./wardrobe { Outfit, Piece }

// Something that reaches a runner, and the ticks that it takes to cross from the one who sent it.
pub table Cue | travel: Int {
  breath      | 0
  gust        | 48
  dust        | 60
  iron        | 48
  swing       | 0
  bump        | 12
  quill       | 54
  spines      | 0
  din         | 30
  steam       | 0
}

// A reaction lasts for some ticks, and the same runner can't start it again until it's over.
pub table Reaction | needs: Piece? | lasts: Int {
  oompah           | :tuba         | 100
  billow           | :cape         | 250
  lunge            | :magnet       | 150
  collide          | none          | 130
  bristle          | :hedgehog     | 150
  pop              | :balloons     | 130
  sway             | :balloons     | 170
  ring             | :armor        | 130
  clang            | :armor        | 130
  flip             | :umbrella     | 300
  soar             | :umbrella     | 130
  spill            | :pepper       | 130
  sneeze           | none          | 130
  flap             | :chicken      | 270
}

pub table sets_off(cue: Cue, reaction: Reaction) -> Bool {
  :breath | :oompah                               => true
  :gust   | :billow or :sway or :ring or :flip or :spill => true
  :dust   | :sneeze or :bristle                   => true
  :iron   | :lunge                                => true
  :swing  | :collide                              => true
  :bump   | :bristle or :clang or :spill or :flap => true
  :quill  | :pop or :flap                         => true
  :spines | :pop                                  => true
  :din    | :flap                                 => true
  :steam  | :soar                                 => true
  _       | _                                     => false
}

// Which reactions can send each cue. Only claims use this, to check the code that does the sending.
pub table sends(reaction: Reaction, cue: Cue) -> Bool {
  :oompah or :sneeze or :ring | :gust  => true
  :spill                      | :dust  => true
  :billow or :lunge           | :swing => true
  :collide                    | :bump  => true
  :bristle                    | :quill => true
  :pop or :clang              | :din   => true
  _                           | _      => false
}

// No cue or piece is there for nothing, and every reaction can be set off.
claim every cue: Cue {
  any reaction: Reaction { sets_off(cue, reaction) }
}

claim every reaction: Reaction {
  any cue: Cue { sets_off(cue, reaction) }
}

claim every piece: Piece {
  any reaction: Reaction { reaction.needs == piece }
}

pub fn is_dressed_for(outfit: Outfit, reaction: Reaction) -> Bool {
  piece = reaction.needs else return true
  outfit.has(piece)
}

pub fn reacts(outfit: Outfit, cue: Cue, reaction: Reaction) -> Bool {
  // Only something sharp pops balloons.
  claim if reaction == :pop {
    result == (outfit.has(:balloons) and (cue == :quill or cue == :spines))
  }

  // A runner in plain kit can only sneeze, or be in a collision.
  claim if result and outfit == Outfit {} { reaction == :sneeze or reaction == :collide }

  sets_off(cue, reaction) and is_dressed_for(outfit, reaction)
}
