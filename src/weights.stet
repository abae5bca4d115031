// Gives each household one weight, however often it was interviewed.
import ./camps { Camps, drawable_camp_is_tallied }
import ./chance { StratumCamps, all_samples, inclusion_chance, missing_samples }
import ./flags { Flag, is_possible_alone }
import ./fraction { Fraction }
import ./frame { Frame }
import ./interviews { Interview }

pub type Weighting { pub readonly chance: Fraction, pub readonly weight: Fraction }
  claim 0 < @chance.numerator.value() <= @chance.denominator.value()
  // The weight is exactly the reciprocal of the chance.
  claim @weight.numerator == @chance.denominator and @weight.denominator == @chance.numerator

// A repeat holds the position of the interview at which its household is counted.
pub type Outcome = counted(Weighting) | repeat(Size) | flagged(Flag)

// Returns each interview's outcome. A household is counted at its first interview with no flag.
pub fn weigh(frame: Frame, camps: Camps, interviews: [Interview], flags: [Flag?]) -> List<Outcome> {
  require flags.size == interviews.size
  proved require every at, flag in flags {
    if flag is none { is_possible_alone(frame, camps, interviews[at]) }
  }

  claim result.size == interviews.size

  // The flagged interviews, and no others, are set aside.
  claim every at, outcome in result { (outcome is :flagged(_)) == (flags[at] is not none) }

  // A counted interview has the chance of its own household's camps.
  claim every at, outcome in result {
    if outcome is :counted(weighting) {
      is_chance_of(weighting.chance, interviews[at].household, frame, camps)
    }
  }

  // No household is counted twice.
  claim every later in 0..result.size {
    every earlier in 0..later {
      if result[earlier] is :counted(_) and result[later] is :counted(_) {
        interviews[earlier].household != interviews[later].household
      }
    }
  }

  // No household is left out by being taken for a repeat.
  claim every at, outcome in result {
    if outcome is :repeat(first) {
      first < at
        and result[first] is :counted(_)
        and interviews[first].household == interviews[at].household
    }
  }

  var outcomes = List<Outcome>(), counted_at = Map<Text, Size>()
  for at, interview in interviews {
    invariant every household, first in counted_at {
      first < at and outcomes[first] is :counted(_) and interviews[first].household == household
    }

    invariant every done, outcome in outcomes {
      if outcome is :counted(_) { counted_at.get(interviews[done].household) == done }
    }

    if flags[at] is some(flag) {
      outcomes.push(:flagged(flag))
    } else if counted_at.get(interview.household) is some(first) {
      outcomes.push(:repeat(first))
    } else {
      counted_at[interview.household] = at
      outcomes.push(:counted(Weighting(frame, camps, interview)))
    }
  }

  outcomes
}

// Whether this is the chance that the plan draws any of the household's camps, by the formula in
// chance_formula.stet.
pub spec fn is_chance_of(chance: Fraction, household: Str, frame: Frame, camps: Camps) -> Bool {
  opaque
  any strata: List<StratumCamps> {
    camps.is_tally(household, frame, strata)
      and chance.equals(all_samples(strata) - missing_samples(strata), all_samples(strata))
  }
}

fn Weighting.new(frame: Frame, camps: Camps, interview: Interview) -> Weighting {
  proved require is_possible_alone(frame, camps, interview)
  claim is_chance_of(result.chance, interview.household, frame, camps)

  strata = camps.by_stratum(interview.household, frame)

  // The interview's own site is a camp that can be drawn, so the chance isn't 0.
  proof drawable_camp_is_tallied(camps, interview.household, interview.site, frame, strata)
  chance = inclusion_chance(strata)
  Weighting { chance, weight: chance.reciprocal() }
}
