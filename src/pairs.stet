// Splits the variances' sum over every pair of counted households into far fewer terms.
//
// Households with no stratum in common are reached independently, so their pair adds 0. For any
// other pair, the chances depend only on the two spreads, and on the districts of the camps that
// they share. The pairs that agree on those make one term.
import big { Integer }
import ./fraction { Fraction }
import ./joint { Spread, joint_chance }
import ./survey { Survey }
import ./totals { Total }

// A number for each of the totals whose variances are wanted.
type Amounts = List<Integer>

// This adds `factor` times one of the `products` to each variance.
pub data Term { factor: Fraction, products: Amounts }

// The households that have just the same camps, with the sum of their amounts.
data Party { sites: List<Text>, group: Size, amounts: Amounts }

// The parties that have the same spread, with the sum of their amounts.
data Group { spread: Spread, parties: List<Size>, amounts: Amounts }

pub type Pairs {
  parties: List<Party> = [],
  groups: List<Group> = [],
  parties_by_site: Map<Text, List<Size>> = Map(),
  groups_by_stratum: Map<Text, List<Size>> = Map(),
  district_by_site: Map<Text, Text> = Map(),
}

// Pairs the households that add anything to these totals of the survey.
pub fn Pairs.new(survey: Survey, totals: [Total]) -> Pairs {
  var pairs = Pairs {}
  var party_by_sites = Map<List<Text>, Size>(), group_by_districts = Map<List<Text>, Size>()
  nothing = totals.map(_ => Integer.from_int(0))
  for at, interview in survey.interviews.all {
    if totals.all(total => total.amounts[at] == 0) { continue }
    amounts = totals.map(total => Integer.from_int(total.amounts[at]))
    sites = survey.camps.listed(interview.household, survey.frame).sorted()
    districts = sites.map(site => survey.frame.district_by_site[site])
    for camp, site in sites { pairs.district_by_site[site] = districts[camp] }
    group = group_by_districts.get_or_insert_by(districts.sorted(), () => {
      pairs.add_group(Spread(survey.camps.by_stratum(interview.household, survey.frame)), nothing)
    })

    party = party_by_sites.get_or_insert_by(sites, () => pairs.add_party(sites, group, nothing))
    add(edit pairs.groups[group].amounts, amounts)
    add(edit pairs.parties[party].amounts, amounts)
  }

  pairs
}

fn Pairs.add_group(edit self, take spread: Spread, take amounts: Amounts) -> Size {
  group = @groups.size
  for stratum in spread.strata {
    @groups_by_stratum.get_or_insert(stratum.name, []).push(group)
  }

  @groups.push(Group { spread, parties: [], amounts })
  group
}

fn Pairs.add_party(edit self, take sites: List<Text>, group: Size, take amounts: Amounts) -> Size {
  party = @parties.size
  for site in sites { @parties_by_site.get_or_insert(site, []).push(party) }
  @groups[group].parties.push(party)
  @parties.push(Party { sites, group, amounts })
  party
}

pub fn Pairs.group_count(self) -> Size { @groups.size }

// Returns the terms that pair this group with itself, and in either order with each earlier one.
pub fn Pairs.terms(self, group: Size) -> List<Term> {
  own = @groups[group]

  // At first every pair is taken to have no camp in common. Those that do are then moved.
  var apart = Map<Size, Amounts>(), sharing = Map<(Size, List<Text>), Amounts>()
  for stratum in own.spread.strata {
    for other in @groups_by_stratum[stratum.name] {
      if other <= group and not apart.has(other) {
        apart[other] = products_of(own.amounts, @groups[other].amounts)
      }
    }
  }

  for party in own.parties {
    for neighbor, shared in @neighbors(party) {
      other = @parties[neighbor].group
      if other > group { continue }
      products = products_of(@parties[party].amounts, @parties[neighbor].amounts)
      subtract(edit apart[other], products)
      if edit sharing.get((other, shared)) is some(sum) {
        add(edit sum, products)
      } else {
        sharing[(other, shared)] = products
      }
    }
  }

  apart.filter_map((other, products) => @term(group, other, [], products))
    + sharing.filter_map((key, products) => @term(group, key.0, key.1, products))
}

// For each party that shares camps with this one, itself included, returns those camps' districts.
fn Pairs.neighbors(self, party: Size) -> Map<Size, List<Text>> {
  var shared = Map<Size, List<Text>>()
  for site in @parties[party].sites {
    for neighbor in @parties_by_site[site] {
      shared.get_or_insert(neighbor, []).push(@district_by_site[site])
    }
  }

  shared
}

fn Pairs.term(self, group: Size, other: Size, shared: [Text], products: Amounts) -> Term? {
  // There may be no such pair of households, and then it needn't have a chance at all.
  if products.all(product => product.is_zero()) { return none }

  (a, b) = (@groups[group].spread, @groups[other].spread)
  factor = inverse(a.chance.times(b.chance)).minus(inverse(joint_chance(a, b, shared)))
  orders = if other == group { 1 } else { 2 }
  Term { factor: factor.times(Fraction.whole(orders)), products }
}

fn inverse(chance: Fraction) -> Fraction {
  if chance.sign() <= 0 { panic("one sample could reach all the counted households") }
  chance.reciprocal()
}

fn products_of(a: Amounts, b: Amounts) -> Amounts { List.filled_by(a.size, at => a[at].mul(b[at])) }

fn add(edit sums: Amounts, amounts: Amounts) {
  for at, amount in amounts { sums[at] = sums[at].add(amount) }
}

fn subtract(edit sums: Amounts, amounts: Amounts) {
  for at, amount in amounts { sums[at] = sums[at].sub(amount) }
}
