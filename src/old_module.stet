// The calls to her old Python module, legacy/carillon.py. old_module.py answers the port.
import glue
import ./arrangement { Ability, Arrangement }
import ./music { Limb, Pitch }

pub type Effort = u32

// A note that's given to a limb, or left out.
pub data Attempt { ms: Size, pitch: Pitch, limb: Limb? }

// Her prices at one tower.
pub foreign type Prices

pub port OldModule {
  Prices.open(batons: [Pitch], pedals: [Pitch], hands: Ability, feet: Ability) -> Prices
    fails glue.LibraryError

  // The limb that the fixed split gives each pitch and marking. It knows nothing of the tower.
  split(notes: [(Pitch, Limb?)]) readonly -> List<Limb> fails glue.LibraryError
    guarded claim if succeeds { result.size == notes.size }

  // The price of each attempt, or none if it's left out or she can't get to it.
  Prices.efforts(self, attempts: [Attempt]) readonly -> List<Effort?> fails glue.LibraryError
    guarded claim if succeeds { result.size == attempts.size }
}

pub fn prices_for(piece: Arrangement) -> Prices {
  Prices.open(piece.tower.bells.keys(), piece.tower.pedals.keys(), piece.hands, piece.feet)
}
