// Small pictures for the controls.
import ../rules/boats { Boat }
import ../rules/team { spines_middle }
import ../rules/wardrobe { Piece, Runner }
import ./bodies
import ./costumes
import ./drawing { Drawing }
import ./lettering
import ./sketch { Sketch }
import ./steamers { steamers }

// Each is a square view box around the piece as it's worn.
table frame_of(piece: Piece) -> Str {
  :balloons => "-51 -46 102 102"
  :umbrella => "-44 -158 132 132"
  :tuba     => "-13 -110 116 116"
  :magnet   => "10 -100 74 74"
  :pepper   => "2 -116 80 80"
  :cape     => "-82 -64 96 96"
  :hedgehog => "-76 -104 136 136"
  :armor    => "-70 -112 136 136"
  :chicken  => "-74 -103 122 122"
}

pub view PiecePicture(piece: Piece) {
  <svg class="thumbnail" viewBox={frame_of(piece)} aria-hidden="true">
    match piece {
      :balloons => <Drawing sketch={costumes.balloons}/>
      :umbrella => <Drawing sketch={costumes.umbrella}/>
      :tuba => <Drawing sketch={costumes.tuba}/>
      :magnet => <Drawing sketch={costumes.magnet}/>
      :pepper => <Drawing sketch={costumes.pepper}/>
      :cape => {
        <Drawing sketch={costumes.cape}/>
        <Drawing sketch={costumes.cape_clasp}/>
      }
      :hedgehog => {
        <Drawing sketch={costumes.spines} transform={drawing.placed(spines_middle)}/>
        <Drawing sketch={bodies.heads[0]}/>
        <Drawing sketch={costumes.hedgehog_belly}/>
        <Drawing sketch={costumes.snout}/>
      }
      :armor => {
        <Drawing sketch={costumes.breastplate}/>
        <Drawing sketch={costumes.helmet}/>
      }
      :chicken => {
        <Drawing sketch={costumes.chicken_body}/>
        <Drawing sketch={empty_hood}/>
        <Drawing sketch={costumes.chicken_hood}/>
      }
    }
  </svg>
}

const empty_hood = Sketch("ring 3 5,-62 15,16")

pub view Bib(runner: Runner) {
  <svg class="bib" viewBox="-15 -16 30 32" aria-hidden="true">
    <Drawing sketch={bodies.bibs[runner]}/>
  </svg>
}

// Words in brush capitals, which are also there as text for those who can't see them.
pub view Lettering(words: Str) {
  live capitals = words.upper_ascii()
  live width = lettering.width_of(@capitals, 100) + 50.0

  <svg class="lettering" viewBox="{-@width / 2.0} -66 {@width} 132" aria-hidden="true">
    <path d={lettering.written(@capitals, 100)}/>
  </svg>
  <span class="sr-only">{words}</span>
}

pub view BoatPicture(boat: Boat) {
  <svg class="thumbnail" viewBox="-335 -520 670 670" aria-hidden="true">
    <Drawing sketch={steamers[Int(boat)]}/>
  </svg>
}

const won_pennant = Sketch("blot 2 2,3 20,3 20,3 11,26 11,26 2,3; ink 2 -1,2 11,4 24,2")
const blank_pennant = Sketch("shape 1.8 2,3 20,3 20,3 11,26 11,26 2,3; ink 2 -1,2 11,4 24,2")

pub view Pennant(is_won: Bool) {
  <svg class="pennant" viewBox="0 0 22 28" aria-hidden="true">
    if is_won { <Drawing sketch={won_pennant}/> } else { <Drawing sketch={blank_pennant}/> }
  </svg>
}
