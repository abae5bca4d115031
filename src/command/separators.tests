// Files that more than one separator could split.
import random
import server/scenarios { CommandResult, run_command, write_file }
import ../main { with_example }
import ./expected { refusal, sound_totals }
import ./surveys {
  inputs, plan, sites, sound_camps, sound_drawn, sound_interviews, write_sound_survey,
}

const unclear = "the separator is unclear, so put each heading in quotes"

// Returns the file with another separator, and with one more column at the end.
fn with_column(file: [u8], separator: Str, heading: Str, cell: Str) -> Text {
  text = file.replace(",", separator).utf8_lossy()
  lines = text.lines()
  List
    .filled_by(lines.size, at => "{lines[at]}{separator}{if at == 0 { heading } else { cell }}\n")
    .join("")
}

// How an ignored column imitates the columns that are used, if it's split at another separator.
type Decoy = lacks_a_heading | lacks_a_cell | agrees | disagrees

// Returns the file with a decoy among its columns, all of which are used.
fn with_decoy(file: [u8], decoy: Decoy, edit rng: random.Rng) -> Text {
  text = file.utf8_lossy()
  var rows = text.lines().map(line => line.split(',').map(cell => "{cell}"))
  var imitation = copy rows
  (row, column) = (1 + rng.below(rows.size - 1), rng.below(rows[0].size))
  match decoy {
    :lacks_a_heading => imitation[0][column] = "other"
    :lacks_a_cell => _ = imitation[row].remove(column)
    :agrees => {}
    :disagrees => imitation[row][column] += "0"
  }

  // It has headings of the other files too.
  extras: List<Text> = ["stratum", "district", "site", "household", "season"]
  ending = extras.filter(heading => not rows[0].has(heading))
  var separators = [",", ";", "\t", "|"]
  rng.shuffle(edit separators)
  place = rng.below(rows[0].size + 1)
  for at, parts in imitation {
    rows[at].insert(place, "note{separators[1]}{(parts + ending).join(separators[1])}")
  }

  rows.map(cells => cells.join(separators[0])).join("\n")
}

test "an extra heading may have a needed one after a comma" with scenarios {
  separator = each(";", "\t", "|")
  address = "address (province, district, site, season)"
  with_example(() => {
    write_file("plan", with_column(plan, separator, address, "x"))
    write_file("sites", with_column(sites, separator, address, "x"))
    write_file("camps", with_column(sound_camps, separator, address, "x"))
    write_file("interviews", with_column(sound_interviews, separator, address, "x"))
    write_file(
      "drawn",
      with_column(sound_drawn, separator, "province, district", "Arkhangai, Tariat"),
    )
    expect run_command("{inputs} --drawn drawn --livestock sheep,goats --csv totals")
      == CommandResult { stdout: sound_totals }
  })
}

test "a short row is reported on its own line, though commas find the headings too" with scenarios {
  noted = with_column(sound_camps, ";", "key (year, household, site, season)", "x")
  with_example(() => {
    write_file("camps", noted.replace("T3;x", "T3"))
    expect run_command("{inputs} --csv totals")
      == refusal("camps:6: a row has a different number of cells than the header")
  })
}

test "a file that can be read in two ways is refused until its headings are quoted" with scenarios {
  rows = "T1;Tariat, T3\nT2;Tariat, T4\nC1;Chuluut, C2\nO1;Otgon, O2\n"
  with_example(() => {
    write_sound_survey()
    write_file("drawn", "site;reserve district, site\n{rows}")
    expect run_command("{inputs} --drawn drawn --csv totals") == refusal("drawn:1: {unclear}")
    write_file("drawn", "\"site\";\"reserve district, site\"\n{rows}")
    expect run_command("{inputs} --drawn drawn --csv totals")
      == CommandResult { stdout: sound_totals }
  })
}

test "whatever an ignored column imitates, a file is read as written unless that's unclear" (
  seed: u64,
) with scenarios {
  var rng = random.new(seed)
  files: List<(Str, [u8])> = [
    ("plan", plan),
    ("sites", sites),
    ("camps", sound_camps.bytes),
    ("interviews", sound_interviews.bytes),
    ("drawn", sound_drawn.bytes),
  ]
  (name, contents) = files[rng.below(files.size)]
  with_example(() => {
    write_sound_survey()
    write_file("drawn", sound_drawn)
    for decoy in Decoy.all {
      write_file(name, with_decoy(contents, decoy, edit rng))
      expect run_command("{inputs} --drawn drawn --livestock sheep,goats --csv totals")
        == if decoy == :disagrees {
          refusal("{name}:1: {unclear}")
        } else {
          CommandResult { stdout: sound_totals }
        }
    }
  })
}

test "without --livestock, every column of the interviews has to be clear" with scenarios {
  with_example(() => {
    write_file("interviews", "household;site;sheep;x,household,site,yaks\nBat;T1;5;6,Bat,T1,7\n")
    expect run_command(inputs) == refusal("interviews:1: {unclear}")
  })
}
