// The chance that a two-stage sample includes at least one of a household's camps.
//
// The chances of the camps can't be added up, since one sample may include several of them. Nor are
// they independent, since a place that's drawn leaves less room for the others. So this works out
// the chance of missing them all.
part chance_formula, proofs/chance

import big { Integer }
import ./fraction { Fraction }

// A draw of `drawn` places out of `size`, in which every choice is equally likely.
pub data Draw { size: Size, drawn: Size } where drawn <= size

// A district in which the household can be found, at `camps` of its sites.
pub data DistrictCamps { name: Text, sites: Draw, camps: Size } where camps <= sites.size

// A stratum in which the household can be found, in the `used` districts.
pub data StratumCamps { name: Text, districts: Draw, used: List<DistrictCamps> }
  where used.size <= districts.size

// Returns the chance that the sample reaches the household at least once, in lowest terms.
pub fn inclusion_chance(strata: [StratumCamps]) -> Fraction {
  claim result.equals(all_samples(strata) - missing_samples(strata), all_samples(strata))
  claim 0 <= result.numerator.value() <= result.denominator.value()

  // A household that can be reached has a weight, since its chance has a reciprocal.
  claim if is_reachable(strata) { result.numerator.value() > 0 }

  proof misses_are_limited(strata)
  var miss = Fraction.whole(1)
  for at, stratum in strata {
    invariant miss.equals(missing_samples(strata[..at]), all_samples(strata[..at]))

    miss = miss.times(stratum_miss_chance(stratum))
  }

  miss.complement().reduced()
}

// Returns the chance that none of the camps is drawn, given that their district is.
fn district_miss_chance(district: DistrictCamps) -> Fraction {
  claim result.equals(site_misses(district), site_samples(district))

  Draw { size, drawn } = district.sites
  var top = Integer.from_int(1), bottom = Integer.from_int(1)

  // Each camp in turn has to be one of the sites that are left undrawn.
  for camp in 0..district.camps {
    invariant top.value() * choices(size, drawn) == choices(size - camp, drawn) * bottom.value()

    proof share_of_choices(size - camp, drawn)
    top = top.mul_int(size - drawn - camp)
    bottom = bottom.mul_int(size - camp)
  }

  Fraction(top, bottom)
}

// Returns the chance that none of the camps in the stratum is drawn.
//
// This starts from the districts that the household doesn't use, and adds those that it does, one
// at a time. `tops[taken] / bottom` is the chance of a miss among the districts so far, if `taken`
// of the stratum's draws go to districts that are still to be added.
pub fn stratum_miss_chance(stratum: StratumCamps) -> Fraction {
  claim result.equals(stratum_misses(stratum), stratum_samples(stratum))

  count = stratum.used.size
  unused = stratum.districts.size - count
  var tops = List.filled(count + 1, Integer.from_int(1)), bottom = Integer.from_int(1)
  for at, district in stratum.used {
    invariant tops.size == count - at + 1
    invariant every taken, top in tops {
      is_miss_chance(
        top.value(),
        bottom.value(),
        stratum.used[..at],
        unused,
        stratum.districts.drawn - taken,
      )
    }

    size = unused + at + 1
    miss = district_miss_chance(district)

    prove every taken in 0..count - at {
      is_miss_chance(
        tops[taken + 1].value() * miss.numerator.value() * (stratum.districts.drawn - taken)
          + tops[taken].value() * miss.denominator.value()
            * (size - (stratum.districts.drawn - taken)),
        bottom.value() * miss.denominator.value() * size,
        stratum.used[..at + 1],
        unused,
        stratum.districts.drawn - taken,
      )
    } by {
      adding_a_district(
        stratum.used[..at + 1],
        unused,
        stratum.districts.drawn - taken,
        miss,
        tops[taken + 1].value(),
        tops[taken].value(),
        bottom.value(),
      )
    }

    // The district is either drawn, and then has to miss, or it's passed over.
    tops = List.filled_by(count - at, taken => {
      drawn = stratum.districts.drawn - taken
      if_drawn = tops[taken + 1].mul(miss.numerator).mul_int(drawn)
      if_passed = tops[taken].mul(miss.denominator).mul_int(size - drawn)
      if_drawn.add(if_passed)
    })

    bottom = bottom.mul(miss.denominator).mul_int(size)
  }

  Fraction(tops[0], bottom)
}
