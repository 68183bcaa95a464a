// Her module's prices for the notes of one piece. It remembers those for a stroke, a move and a
// stance, so that Python is asked for each just once.
import ./assignment { Stroke }
import ./music { Limb, Note, Pitch, Tower }
import ./old_module { Effort, Link, Prices }

// The link from a limb that has rested, or that hasn't played yet.
pub const free = Link { move: 0, stance: 0 }

pub type Pricer {
  pub readonly prices: read Prices,
  pub readonly tower: read Tower,
  pub readonly rest_ms: Int,
  strikes: Map<(Limb, Pitch), Effort?> = Map(),
  links: Map<(Limb, Pitch, Pitch, Int), Link> = Map(),
}

pub fn Pricer.new(prices: Prices, tower: Tower) -> Pricer {
  Pricer { prices, tower, rest_ms: prices.rest_ms() }
}

// Has her module price the limbs as a whole, which isn't remembered.
pub fn Pricer.priced(self, notes: [Note], limbs: [Limb?]) -> List<Stroke?> {
  assignment.priced(@prices, @tower, notes, limbs)
}

// The price of the stroke itself, or none if the tower, her marking or her module rules it out.
pub fn Pricer.strike(edit self, limb: Limb, note: Note) -> Effort? {
  if not @tower.allows(limb, note) { return none }
  @strikes.get_or_insert_by((limb, note.pitch), () => @prices.strike(limb, note.pitch))
}

// For choosing limbs. It takes her module's word that a rest frees a limb, and doesn't ask. Both
// links are inlined, since the search wants four of them for every way that it follows.
pub inline fn Pricer.link_free_after_rest(
  edit self,
  limb: Limb,
  earlier: Note,
  later: Note,
) -> Link {
  if later.ms - earlier.ms >= @rest_ms { return free }
  @link_even_after_rest(limb, earlier, later)
}

// For checking her module. It's the module's own answer, however long the limb has rested.
pub inline fn Pricer.link_even_after_rest(
  edit self,
  limb: Limb,
  earlier: Note,
  later: Note,
) -> Link {
  gap_ms = later.ms - earlier.ms
  key = (limb, earlier.pitch, later.pitch, gap_ms)
  if @links.get(key) is some(known) { return known }
  link = @prices.link(limb, earlier.pitch, later.pitch, gap_ms)
  @links[key] = link
  link
}
