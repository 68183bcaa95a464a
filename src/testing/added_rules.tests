// Stands in for her module, in a test of what happens when she adds rules to it.
import random
import ../music { Limb, Pitch }
import ../old_module { Attempt, Effort, Link, OldModule, Prices }

// One of her three prices, or the place where the module adds them up.
pub type Place = stroke | move | stance | whole

// For these limbs on the pitches from `low` to `high`, it adds `points`, or with none says "can't".
// A rule for a move or a stance may only be for some earlier pitches, and end with a rest.
pub data Rule {
  place: Place,
  limbs: List<Limb>,
  low: Int,
  high: Int,
  points: Effort? = none,
  earlier: List<Pitch>? = none,
  outlasts_rest: Bool = false,
}

pub data ModuleWithRules { rules: List<Rule> }

// A few rules in those places. They needn't make any sense for a body.
pub fn draw(seed: u64, places: [Place], may_outlast_rest: Bool) -> ModuleWithRules {
  var rng = random.new(seed +% 1), rules = List<Rule>()
  for _ in 0..=rng.below(4) {
    low = 30 + rng.below(50)
    rules.push(Rule {
      place: places[rng.below(places.size)],
      limbs: Limb.all.filter(_ => rng.below(2) == 0),
      low,
      high: low + rng.below(60),
      points: if rng.below(4) == 0 { some(50) } else { none },
      earlier: List.filled_by(116, i => Pitch(12 + i)).filter(_ => rng.below(2) == 0),
      outlasts_rest: may_outlast_rest and rng.below(2) == 0,
    })
  }

  ModuleWithRules { rules }
}

fn ModuleWithRules.ruled(
  self,
  place: Place,
  limb: Limb,
  pitch: Pitch,
  usual: Effort?,
  applies: fn(Rule) -> Bool,
) -> Effort? {
  var price = try usual
  for rule in @rules {
    if rule.place == place
        and rule.limbs.has(limb)
        and rule.low <= pitch <= rule.high
        and applies(rule) {
      price += try rule.points
    }
  }

  price
}

fn ModuleWithRules.stroke_price(self, prices: Prices, limb: Limb, pitch: Pitch) -> Effort? {
  @ruled(:stroke, limb, pitch, prices.strike(limb, pitch), _ => true)
}

fn ModuleWithRules.link_prices(
  self,
  prices: Prices,
  limb: Limb,
  from: Pitch,
  to: Pitch,
  gap_ms: Int,
) -> Link {
  Link { move, stance } = prices.link(limb, from, to, gap_ms)
  is_rested = gap_ms >= prices.rest_ms()
  Link {
    move: @ruled(:move, limb, to, move, rule => rule.follows(from, is_rested)),
    stance: @ruled(:stance, limb.partner, to, stance, rule => rule.follows(from, is_rested)),
  }
}

fn Rule.follows(self, pitch: Pitch, is_rested: Bool) -> Bool {
  (@outlasts_rest or not is_rested) and (@earlier?.has(pitch) else true)
}

// As her module's `_effort` does.
fn ModuleWithRules.whole_price(
  self,
  prices: Prices,
  latest: [Attempt?; 4],
  attempt: Attempt,
) -> Effort? {
  (limb, pitch) = (try attempt.limb, attempt.pitch)
  var sum = try @stroke_price(prices, limb, pitch)
  if latest[Int(limb)] is some(own) {
    sum += try @link_prices(prices, limb, own.pitch, pitch, attempt.ms - own.ms).move
  }

  if latest[Int(limb.partner)] is some(other) {
    sum += try @link_prices(prices, limb.partner, other.pitch, pitch, attempt.ms - other.ms).stance
  }

  @ruled(:whole, limb, pitch, sum, _ => true)
}

pub ModuleWithRules is OldModule {
  forward open, body, split, rest_ms

  fn strike(self, prices: Prices, limb: Limb, pitch: Pitch) -> Effort? {
    @stroke_price(prices, limb, pitch)
  }

  fn link(self, prices: Prices, limb: Limb, from: Pitch, to: Pitch, gap_ms: Int) -> Link {
    @link_prices(prices, limb, from, to, gap_ms)
  }

  fn efforts(self, prices: Prices, attempts: [Attempt]) -> List<Effort?> {
    var latest: [Attempt?; 4] = [none; 4], efforts = List<Effort?>()
    for attempt in attempts {
      effort = @whole_price(prices, latest, attempt)
      if effort is not none and attempt.limb is some(limb) { latest[Int(limb)] = attempt }
      efforts.push(effort)
    }

    efforts
  }
}
