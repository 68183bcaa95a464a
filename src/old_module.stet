// The calls to her old Python module, legacy/carillon.py. old_module.py answers the port.
import glue
import ./arrangement { Ability, Arrangement }
import ./music { Limb, Pitch }

pub type Effort = u32

// A note that's given to a limb, or to none.
pub data Attempt { ms: Size, pitch: Pitch, limb: Limb? }

// What a limb's latest note adds to the price of a later one: `move` if the same limb plays it, and
// `stance` if the other hand or foot does. Each is none if she can't do that.
pub data Link { move: Effort?, stance: Effort? }

// Her module's measurements of her hands or her feet, and how far to the right each pitch lies on
// their keyboard.
pub data Pair { reach: u32, speed: u32, stroke: u32, key_mm: [i32; 128] }
pub data Body { hands: Pair, feet: Pair }

// Her prices at one tower.
pub foreign type Prices

pub port OldModule {
  Prices.open(batons: [Pitch], pedals: [Pitch], hands: Ability, feet: Ability) -> Prices
    fails glue.LibraryError

  body() readonly -> Body fails glue.LibraryError

  // The limb that the fixed split gives each pitch and marking. It knows nothing of the tower.
  split(notes: [(Pitch, Limb?)]) readonly -> List<Limb> fails glue.LibraryError
    guarded claim if succeeds { result.size == notes.size }

  // The price of each attempt, or none if it has no limb or she can't get to it.
  Prices.efforts(self, attempts: [Attempt]) readonly -> List<Effort?> fails glue.LibraryError
    guarded claim if succeeds { result.size == attempts.size }

  // The parts of those prices, for the search. An effort is a strike and at most two links. A
  // strike is none if the limb is never to have that bell.
  Prices.strike(self, limb: Limb, pitch: Pitch) readonly -> Effort? fails glue.LibraryError

  Prices.link(self, limb: Limb, from: Pitch, to: Pitch, gap_ms: Int) readonly -> Link
    fails glue.LibraryError

  // After this long, a note has no bearing on later ones.
  Prices.rest_ms(self) readonly -> u32 fails glue.LibraryError
}

pub fn prices_for(piece: Arrangement) -> Prices {
  Prices.open(piece.tower.bells.keys(), piece.tower.pedals.keys(), piece.hands, piece.feet)
}
