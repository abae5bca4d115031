// The chance that one sample reaches both of two households.
import ./chance { DistrictCamps, StratumCamps, inclusion_chance, stratum_miss_chance }
import ./fraction { Fraction }

// How many camps a household has in each district, without saying which sites they are.
pub type Spread {
  pub readonly strata: List<StratumCamps>,
  pub readonly chance: Fraction,
  misses: List<Fraction>,  // For each stratum, the chance that none of its camps there is drawn.
}
  claim @misses.size == @strata.size

pub fn Spread.new(take strata: List<StratumCamps>) -> Spread {
  chance = inclusion_chance(strata)
  misses = strata.map(stratum => stratum_miss_chance(stratum).reduced())
  Spread { strata, chance, misses }
}

// `shared` has the district of each camp that both households use.
pub fn joint_chance(a: Spread, b: Spread, shared: [Text]) -> Fraction {
  either = neither_chance(a, b, shared).complement()
  a.chance.plus(b.chance).minus(either)
}

// Strata are drawn independently, so only those that both households use need a new chance.
fn neither_chance(a: Spread, b: Spread, shared: [Text]) -> Fraction {
  var miss = Fraction.whole(1)
  for at, stratum in a.strata {
    if b.strata.first_where(other => other.name == stratum.name) is some(other) {
      miss = miss.times(stratum_miss_chance(camps_of_both(stratum, other, shared)))
    } else {
      miss = miss.times(a.misses[at])
    }
  }

  for at, stratum in b.strata {
    if a.strata.all(other => other.name != stratum.name) { miss = miss.times(b.misses[at]) }
  }

  miss
}

// Counts two households' camps in one stratum, as if they were one household.
fn camps_of_both(a: StratumCamps, b: StratumCamps, shared: [Text]) -> StratumCamps {
  var used = copy a.used
  for district in b.used {
    if used.find_where(other => other.name == district.name) is some(at) {
      camps = used[at].camps + district.camps - shared.count(name => name == district.name)
      used[at] = DistrictCamps { ..district, camps }
    } else {
      used.push(district)
    }
  }

  StratumCamps { name: a.name, districts: a.districts, used }
}
