// Spares a limb in a phrase whose notes can all be played, within a budget of effort.
//
// With a budget, the best way to a position is no longer enough, since one that has spent less may
// spare more notes later on. So this first finds the rate at which the budget buys spared notes,
// and then follows a way for each count of them that's near what that rate buys.
part of search

// A limb for every note, how many of them the spared limb plays, and the effort.
pub data Route { limbs: List<Limb?>, by_spared: Int, effort: Int }

// Sparing this many notes is worth that many points of effort.
data Rate { notes: Int, points: Int }

fn Rate.weight(self, by_spared: Int, effort: Int) -> i128 {
  i128(@points) * by_spared + i128(@notes) * effort
}

// How many notes more or fewer than its aim a way may have given to the spared limb.
const leeway = 8

// Plays every note, with the fewest for the spared limb that the budget allows, and then the least
// effort. `known` has to be within the budget, and is returned if nothing better is found.
pub fn Searcher.most_sparing(
  edit self,
  notes: [Note],
  spared: Limb,
  known: Route,
  budget: Int?,
) -> Route {
  options = @options(notes, kept: Map())
  var costly = @lightest(notes, options, spared, known, Rate { notes: 0, points: 1 })
  most = budget else return costly
  if costly.effort <= most { return costly }

  // The two close in on the budget, one from each side, until no route is a better bargain.
  var cheap = copy known
  while costly.by_spared < cheap.by_spared {
    rate = Rate { notes: cheap.by_spared - costly.by_spared, points: costly.effort - cheap.effort }
    found = @lightest(notes, options, spared, cheap, rate)
    if rate.weight(found.by_spared, found.effort) >= rate.weight(cheap.by_spared, cheap.effort) {
      aims = aims_between(cheap, costly, spared, most)
      cheap = @nearest(notes, options, spared, cheap, rate, aims, most)
      break
    }

    if found.effort <= most { cheap = found } else { costly = found }
  }

  if (cheap.by_spared, cheap.effort) < (known.by_spared, known.effort) { cheap } else { known }
}

// How many notes the spared limb would have played after each note, on a route that goes as far
// from `cheap` toward `costly` as the budget allows.
fn aims_between(cheap: Route, costly: Route, spared: Limb, budget: Int) -> List<Int> {
  require cheap.effort <= budget < costly.effort

  var aims = List<Int>(), played = 0, saved = 0
  for index, limb in cheap.limbs {
    if limb == spared {
      played += 1
      saved += 1
    }

    if costly.limbs[index] == spared { saved -= 1 }
    aims.push(played - Int(i128(saved) * (budget - cheap.effort) / (costly.effort - cheap.effort)))
  }

  aims
}

// The route that weighs the least at this rate, and then takes the least effort.
fn Searcher.lightest(
  edit self,
  notes: [Note],
  options: [List<Option>],
  spared: Limb,
  guide: Route,
  rate: Rate,
) -> Route {
  (ways, steps) = @walk(notes, options, spared, guide, rate, aims: none)
  if ways.is_empty() { guide } else { route(ways, steps, last: 0) }
}

// Of the routes that keep near the aims and within the budget, the one that spares the limb most.
fn Searcher.nearest(
  edit self,
  notes: [Note],
  options: [List<Option>],
  spared: Limb,
  guide: Route,
  rate: Rate,
  aims: [Int],
  budget: Int,
) -> Route {
  (ways, steps) = @walk(notes, options, spared, guide, rate, aims)
  last = ways.find_min_by(way => (way.cost.effort > budget, way.cost.order())) else return guide
  route(ways, steps, last)
}

fn route(ways: [Way], steps: [List<Step>], last: Size) -> Route {
  Cost { by_spared, effort, .. } = ways[last].cost
  Route { limbs: traced_back(steps, last), by_spared, effort }
}

// The ways that play every note, lightest first, and the steps that led to them. The guide leads to
// one, unless her module contradicts itself. With `aims`, ways in one position are only rivals if
// they've given the spared limb as many notes.
fn Searcher.walk(
  edit self,
  notes: [Note],
  options: [List<Option>],
  spared: Limb,
  guide: Route,
  rate: Rate,
  aims: [Int]?,
) -> (List<Way>, List<List<Step>>) {
  var ways: List<Way> = [start(is_guided: true)], steps = List<List<Step>>()
  for index, guide_limb in guide.limbs {
    turn = Turn { index, options: options[index], is_kept: false, spared, guide_limb }
    var best = Map<(Position, u32), Way>()
    @continue_each(ways, notes, turn, way => {
      if way.step.limb is none { return }
      var count: u32 = 0
      if aims is some(counts) {
        count = way.cost.by_spared
        if (counts[index] - count).abs() > leeway and not way.is_guided { return }
      }

      key = (way.position, count)
      keep_if_best(edit best, key, way, (new, rival) => new.weighed(rate) < rival.weighed(rate))
    })

    ways = best.values().sorted_by(way => way.weighed(rate))
    narrow(edit ways, @width)
    steps.push(ways.map(way => way.step))
  }

  (ways, steps)
}

fn Way.weighed(self, rate: Rate) -> (i128, Int) {
  (rate.weight(@cost.by_spared, @cost.effort), @cost.effort)
}
