// Checks against the model that gaps and mistakes in the files don't go unnoticed.
import random
import ../helpers { sheet_of, sheets_of, tables_of, warnings_of }
import ../survey { Sheets, Survey }
import ../warnings { about_results }
import ./countries { Country, Sample, has, site_count, survey_of }

// Returns the files of a survey that has nothing amiss, except that it may miss whole places.
fn sound_files(edit rng: random.Rng) -> [Text; 4] {
  var country = Country(edit rng)
  samples = country.samples()
  sample = samples[rng.below(samples.size)]
  listed = country.districts.sum(district => district.sites)
  for edit household in country.households {
    household.camps &= if (household.camps & sample.sites) == 0 { 0 } else { listed }
  }

  country.files(country.visits(sample))
}

// Leaves out the warnings that those files may have already, since they don't point to a mistake.
fn warns_of_mistake(files: [Text; 4]) -> Bool {
  warnings_of(sheets_of(files)).any(warning => {
    not warning.starts_with("strata with no interview")
      and not warning.starts_with("the plan never draws")
  })
}

// The spellings in a row differ only in case.
const spellings: List<List<Text>> = [["ab", "Ab", "AB"], ["өд", "Өд", "өД"], ["abc", "ABC", "aBc"]]

data Name { row: Int, column: Int } where 0 <= row < 3 and 0 <= column < 3

fn Name.text(self) -> Text { spellings[@row][@column] }

fn clashes_among(kind: Str, names: [Name]) -> List<Text> {
  Set.of(names.map(name => name.row)).keys().filter_map(row => {
    used = Set.of(names.filter(name => name.row == row).map(name => name.text())).keys()
    if used.size > 1 { "{kind} {used.join(" and ")}" } else { none }
  })
}

test "a camp in another column gets a warning just if it's lost, and changes no result" (
  seed: u64,
) {
  var rng = random.new(seed)
  country = Country(edit rng)
  [plan, sites, _, interviews] = country.files(country.stray_visits(edit rng))
  listed = country.districts.sum(district => district.sites)
  var own_rows = country.visits(Sample { sites: (1 << site_count) - 1, share: 0 })
  rng.shuffle(edit own_rows)

  // Each row gets three more cells, of which some are sites, listed or not.
  var rows: List<List<Text>> = [["household", "site", "site_2", "", ""]], losers = List<Text>()
  for own in own_rows {
    var row: List<Text> = ["h{own.household}", "s{own.site}"]
    for _ in 0..3 {
      (site, is_blank) = (rng.below(site_count), rng.below(4) > 0)
      row.push(if is_blank { "" } else { "s{site}" })
      if not is_blank and has(listed & ~country.households[own.household].camps, site) {
        losers.push_unique(row[0])
      }
    }

    rows.push(row)
  }

  var order = List.filled_by(5, at => at)
  rng.shuffle(edit order)
  lines = rows.map(row => order.map(column => row[column]).join(","))
  two_columns = rows[1..].map(row => row[..2].join(",")).join(" ")
  narrow = sheets_of([plan, sites, two_columns, interviews])
  wide = Sheets { ..narrow, camps: sheet_of("camps", lines[0], lines[1..].join(" ")) }
  (survey, plain) = (Survey.read(wide), Survey.read(narrow))
  expect tables_of(survey, with_errors: true) == tables_of(plain, with_errors: true)

  var warnings = warnings_of(narrow)
  if not losers.is_empty() {
    warnings.insert(0, "camps need a row each, but other columns have sites: {losers.join(", ")}")
  }

  expect warnings_of(wide) == warnings
}

// The plan is left out, since a misspelled stratum makes another plan that may be just as valid.
test "a misspelled name never changes the results unnoticed" (seed: u64) {
  var rng = random.new(seed)
  files = sound_files(edit rng)
  sound = survey_of(files)
  expect not warns_of_mistake(files)

  for file in 1..files.size {
    for at, byte in files[file].bytes {
      if not byte.is_letter() { continue }
      var misspelled = copy files
      misspelled[file].insert(at, "x")
      survey = survey_of(misspelled) catch _ { continue }  // A refusal is noticed.
      expect warns_of_mistake(misspelled) or tables_of(survey) == tables_of(sound)
    }
  }
}

test "names in another case never change the results unnoticed, in any of the files" (seed: u64) {
  var rng = random.new(seed)
  files = sound_files(edit rng)
  sound = tables_of(survey_of(files))

  // One kind of name is retyped, here and there, in all of the files at once.
  letter = "rdsh"[each(0..4)]
  for _ in 0..10 {
    var retyped = copy files
    for edit file in retyped {
      letters = file.bytes.map(byte => {
        if byte == letter and rng.below(2) == 0 { byte.upper_ascii() } else { byte }
      })

      file = letters.utf8_lossy()
    }

    survey = survey_of(retyped) catch _ { continue }  // A refusal is noticed.
    expect warns_of_mistake(retyped) or tables_of(survey).lower_ascii() == sound
  }
}

test "just the names of one kind that are equal in lower case are pointed out" (seed: u64) {
  var rng = random.new(seed)
  var pool = List.filled_by(9, at => Name { row: at / 3, column: at % 3 })
  [campers, interviewed, sites, districts, strata] = List.filled_by(5, _ => {
    rng.shuffle(edit pool)
    copy pool[..1 + rng.below(3)]
  }) else panic("there are five lists")

  // Strata take turns, and there may be too few districts for all of them.
  plan = List.filled_by(
    districts.size,
    at => "{strata[at % strata.size].text()},0,{districts[at].text()},0",
  )
  survey = survey_of([
    plan.join(" "),
    sites.map(site => "{site.text()},{districts[0].text()}").join(" "),
    campers.map(household => "{household.text()},ab").join(" "),
    interviewed.map(household => "{household.text()},AB,0").join(" "),
  ])

  clashes = clashes_among("households", campers + interviewed)
    + clashes_among("sites", sites)
    + clashes_among("districts", districts)
    + clashes_among("strata", strata.first_items(districts.size))
  expect about_results(survey).first_where(warning => warning.contains("case"))
    == if clashes.is_empty() { none } else { "names differ only in case: {clashes.join(", ")}" }
}

test "a stratum that any sample reaches never lacks all of its interviews unnoticed" (seed: u64) {
  var rng = random.new(seed)
  country = Country(edit rng)
  samples = country.samples()
  sample = samples[rng.below(samples.size)]
  var all = country.visits(sample) + country.stray_visits(edit rng)
  rng.shuffle(edit all)
  for kept in 0..=all.size {
    visits = all[..kept]
    for survey in [country.survey(visits), country.survey_given(sample, visits)] {
      expect about_results(survey).filter(warning => warning.starts_with("strata"))
        == country.missing_strata_warnings(samples, visits)
    }
  }
}

test "a site that's in no sample never goes unnoticed, whoever is interviewed" (seed: u64) {
  var rng = random.new(seed)
  country = Country(edit rng)
  warnings = about_results(country.survey(country.stray_visits(edit rng)))
  expect warnings.filter(warning => warning.starts_with("the plan"))
    == country.undrawn_warnings(country.samples())
}
