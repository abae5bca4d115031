// These tests run the real main on a simulated machine, with the files in example/.
import server/scenarios { CommandResult, run_command, start_command, write_file }

const plan: [u8] = embed "../example/plan.csv"
const sites: [u8] = embed "../example/sites.csv"
const camps: [u8] = embed "../example/camps.csv"
const interviews: [u8] = embed "../example/interviews.csv"
const inputs = "--plan plan --sites sites --camps camps --interviews interviews"
const one_flagged = "survey-weights: 1 interview flagged and given no weight\n"
const weights_header = "household,site,status,chance,weight,chance_decimal,weight_decimal,note"

const sound_camps =
  "household,site\nBat,T1\nBat,T2\nDorj,T2\nTuya,C1\nTuya,T3\nSaran,O1\nSaran,K2\n"

const sound_interviews = """
  household,site,sheep,goats
  Bat,T1,210,90
  Bat,T2,210,90
  Dorj,T2,80,45
  Tuya,C1,150,120
  Saran,O1,300,60

  """

fn with_example(scene: fn()) {
  scenarios.run(
    main,
    autostart: false,
    files: [("plan", plan), ("sites", sites), ("camps", camps), ("interviews", interviews)],
    scene,
  )
}

test "the example's weights, as CSV" with scenarios {
  stdout = """
    {weights_header}
    Bat,T1,counted,5/9,9/5,0.5555555556,1.800000,
    Bat,T2,repeat,,,,,counted on line 2
    Dorj,T2,counted,1/3,3,0.3333333333,3.000000,
    Tuya,C1,counted,1/2,2,0.5000000000,2.000000,
    Saran,O1,counted,4/9,9/4,0.4444444444,2.250000,
    Bold,X9,flagged,,,,,the site isn't on the list of sites

    """
  with_example(() => {
    expect run_command("{inputs} --csv weights")
      == CommandResult { exit_code: 1, stdout, stderr: one_flagged }
  })
}

test "the example's totals, as CSV" with scenarios {
  stdout = """
    total,sampled,weighted
    households,4,9.05
    sheep,740,1593.00
    goats,315,672.00
    horses,45,94.60

    """
  with_example(() => {
    expect run_command("{inputs} --csv totals")
      == CommandResult { exit_code: 1, stdout, stderr: one_flagged }
  })
}

test "a survey with nothing amiss prints both tables, and exits with 0" with scenarios {
  stdout = """
    household  site  status   chance  weight  chance_decimal  weight_decimal  note
    Bat        T2    counted  5/9     9/5       0.5555555556        1.800000
    Bat        T1    repeat                                                   counted on line 2

    total       sampled  weighted
    households        1      1.80
    ямаа             10     18.00

    """
  with_example(() => {
    write_file("camps", "household,site\nBat,T1\nBat,T2\n")
    write_file("interviews", "household,site,Ямаа\nBat,T2,10\nBat,T1,10\n")
    expect run_command(inputs) == CommandResult { stdout }
  })
}

test "an unlisted camp, and herds that differ, are pointed out" with scenarios {
  stdout = """
    {weights_header}
    Bat,T1,counted,5/9,9/5,0.5555555556,1.800000,unlisted camps add no chance: t3; T9
    Bat,T2,repeat,,,,,counted on line 2 with different livestock

    """
  stderr = "survey-weights: 1 interview with a camp that isn't on the list of sites; "
    + "1 interview repeated with different livestock\n"
  with_example(() => {
    write_file("camps", "household,site\nBat,T1\nBat,t3\nBat,T2\nBat,T9\n")
    write_file("interviews", "household,site,sheep\nBat,T1,10\nBat,T2,11\n")
    expect run_command("{inputs} --csv weights") == CommandResult { exit_code: 1, stdout, stderr }
  })
}

fn refusal(message: Str) -> CommandResult {
  CommandResult { exit_code: 2, stderr: "survey-weights: {message}\n" }
}

test "input that can't be used gives no results" with scenarios {
  with_example(() => {
    expect run_command("--plan plan").exit_code == 2
    expect run_command("{inputs} --plan plan").exit_code == 2
    expect run_command(inputs.replace("--camps camps", "--camps gone"))
      == refusal("gone: no such file or folder")
    write_file("interviews", "household,site,sheep\nBat,T1,10\nDorj,T2,\n")
    expect run_command(inputs) == refusal("interviews:3: sheep is blank")
  })
}

test "output that's lost is reported" with scenarios {
  with_example(() => {
    process = start_command(inputs)
    process.close_output()
    expect process.wait_for_exit(1m) == 3
  })
}

test "CSV output has each name just as it was given" with scenarios {
  name = `"=Бат, ""Том"""`
  stdout = "{weights_header}\n{name},T2,counted,1/3,3,0.3333333333,3.000000,\n"
  with_example(() => {
    write_file("camps", "season,site,household\nwinter,T2,{name}\n")
    write_file("interviews", "household,site\n{name},T2\n")
    expect run_command("{inputs} --csv weights") == CommandResult { stdout }
  })
}

test "two ditto marks can't hide a camp unnoticed" with scenarios {
  with_example(() => {
    write_file("camps", "household,site,season\nDorj,T2,winter\nBat,T1,\"\nBat,T2,\"\n")
    write_file("interviews", "household,site\nDorj,T2\nBat,T1\n")
    run = run_command(inputs)
    expect run.exit_code == 1
    expect run.stderr == "survey-weights: camps:3: quotes join several lines into one row\n"
  })
}

test "joined lines are pointed out in any of the files" with scenarios {
  (name, contents) =
    each(("plan", plan), ("sites", sites), ("camps", camps), ("interviews", interviews))
  (first_heading, some(rest)) = contents.cut(',') else panic("a file has several columns")
  with_example(() => {
    write_file(name, concat(["\"", first_heading, "\n\",", rest]))
    expect run_command(inputs).stderr.contains("{name}:1: quotes join several lines")
  })
}

test "a camp under a misspelled household is pointed out" with scenarios {
  with_example(() => {
    write_file("camps", "household,site\nBat,T1\nBatt,T2\n")
    write_file("interviews", "household,site\nBat,T1\n")
    run = run_command(inputs)
    expect run.exit_code == 1
    expect run.stderr == "survey-weights: 1 household with camps but no interview: Batt\n"
  })
}

test "only the first ten households with no interview are named" with scenarios {
  (count, ending) = each((10, ""), (11, ", ..."))
  with_example(() => {
    write_file("camps", "household,site\n" + List.filled_by(count, at => "{at},T1\n").join(""))
    write_file("interviews", "household,site\n")
    expect run_command(inputs).stderr
      == "survey-weights: {count} households with camps but no interview: "
        + "0, 1, 2, 3, 4, 5, 6, 7, 8, 9{ending}\n"
  })
}

test "a name is the same whether its й is stored as one character or two" with scenarios {
  (one, two) = ("Са\u{439}н", "Са\u{438}\u{306}н")
  stdout = """
    {weights_header}
    {one},T1,counted,5/9,9/5,0.5555555556,1.800000,
    {one},T2,repeat,,,,,counted on line 2

    """
  with_example(() => {
    for file in ["camps", "interviews"] { write_file(file, "household,site\n{one},T1\n{two},T2\n") }
    expect run_command("{inputs} --csv weights") == CommandResult { stdout }
  })
}

// Writes the example's camps and interviews without Bold, so that nothing is amiss.
fn write_sound_survey() {
  write_file("camps", sound_camps)
  write_file("interviews", sound_interviews)
}

test "a household that's typed in two cases counts twice, with a warning" with scenarios {
  (upper, lower) = each(("Bat", "bat"), ("Бат", "бат"))
  stdout = "total,sampled,weighted\nhouseholds,5,13.25\nsheep,950,2475.00\ngoats,405,1050.00\n"
  stderr = "survey-weights: names differ only in case: households {upper} and {lower}\n"
  with_example(() => {
    for (file, text) in [("camps", sound_camps), ("interviews", sound_interviews)] {
      write_file(file, text.replace("Bat,T1", "{upper},T1").replace("Bat,T2", "{lower},T2"))
    }

    expect run_command("{inputs} --csv totals") == CommandResult { exit_code: 1, stdout, stderr }
  })
}

test "a stratum that's typed in two cases is two strata, with a warning" with scenarios {
  stdout = "total,sampled,weighted\nhouseholds,4,8.60\nsheep,740,1458.00\ngoats,315,645.00\n"
  stderr = "survey-weights: names differ only in case: strata Zavkhan and zavkhan\n"
  with_example(() => {
    write_sound_survey()
    write_file("plan", plan.replace("Zavkhan,1,Ider", "zavkhan,1,Ider"))
    expect run_command("{inputs} --csv totals") == CommandResult { exit_code: 1, stdout, stderr }
  })
}

test "only the first ten names in two cases are given, whatever their kinds" with scenarios {
  (count, ending) = each((9, "strata Zavkhan and zavkhan"), (10, "households h9 and H9, ..."))
  rows = "household,site\n" + List.filled_by(count, at => "h{at},T1\nH{at},T1\n").join("")
  first_nine = List.filled_by(9, at => "households h{at} and H{at}").join(", ")
  with_example(() => {
    for file in ["camps", "interviews"] { write_file(file, rows) }
    write_file("plan", plan.replace("Zavkhan,1,Ider", "zavkhan,1,Ider"))
    expect run_command(inputs).stderr
      == "survey-weights: names differ only in case: {first_nine}, {ending}\n"
  })
}

test "a column called households isn't taken for livestock" with scenarios {
  with_example(() => {
    write_file("interviews", sound_interviews.replace("goats", each("households", " Households")))
    expect run_command("{inputs} --csv totals")
      == refusal("interviews:1: households can't be a kind of livestock")
  })
}

test "--livestock names the kinds, in the order of their totals" with scenarios {
  stdout = "total,sampled,weighted\nhouseholds,4,9.05\ngoats,315,672.00\nsheep,740,1593.00\n"
  with_example(() => {
    write_sound_survey()
    write_file(
      "interviews",
      """
        household,site,date,sheep,households,goats,year
        Bat,T1,2026-07-01,210,1,90,2026
        Bat,T2,2027-01-04,210,2,90,2027
        Dorj,T2,,80,1,45,2026
        Tuya,C1,2026-07-09,150,,120,2026
        Saran,O1,2026-07-12,300,1,60,2026
        """,
    )
    expect run_command("{inputs} --livestock Goats,sheep --csv totals") == CommandResult { stdout }
  })
}

test "a repeat is still compared on the kinds that are named" with scenarios {
  with_example(() => {
    write_file("camps", "household,site\nBat,T1\nBat,T2\n")
    write_file("interviews", "household,site,sheep,goats\nBat,T1,10,5\nBat,T2,10,6\n")
    expect run_command("{inputs} --livestock sheep").exit_code == 0
    expect run_command("{inputs} --livestock goats").stderr
      == "survey-weights: 1 interview repeated with different livestock\n"
  })
}

test "a wrong --livestock gives no results" with scenarios {
  with_example(() => {
    expect run_command("{inputs} --livestock=") == refusal("--livestock: a name is blank")
    expect run_command("{inputs} --livestock goats,yaks")
      == refusal("interviews:1: there's no column called yaks")
  })
}

test "given the drawn sites, only the strays are flagged" with scenarios {
  stdout = """
    {weights_header}
    Tuya,T3,flagged,,,,,the site wasn't drawn
    Bat,T1,counted,5/9,9/5,0.5555555556,1.800000,
    Bat,T2,repeat,,,,,counted on line 3
    Dorj,T2,counted,1/3,3,0.3333333333,3.000000,
    Tuya,C1,counted,1/2,2,0.5000000000,2.000000,
    Saran,O1,counted,4/9,9/4,0.4444444444,2.250000,
    Zul,K1,flagged,,,,,the site wasn't drawn
    Bold,X9,flagged,,,,,the site isn't on the list of sites
    Dorj,T4,flagged,,,,,the site isn't one of the household's camps

    """
  stderr = "survey-weights: 4 interviews flagged and given no weight\n"
  with_example(() => {
    write_file("camps", sound_camps + "Zul,K1\nBold,X9\n")
    write_file(
      "interviews",
      sound_interviews.replace("goats\n", "goats\nTuya,T3,140,120\n")
        + "Zul,K1,50,20\nBold,X9,95,30\nDorj,T4,80,45\n",
    )
    write_file("drawn", "site\nT1\nT2\nC1\nO1\n")
    expect run_command("{inputs} --drawn drawn --csv weights")
      == CommandResult { exit_code: 1, stdout, stderr }
  })
}

test "a site that wasn't drawn is flagged, even where the plan had room for it" with scenarios {
  stdout = """
    {weights_header}
    Bat,T1,counted,5/9,9/5,0.5555555556,1.800000,
    Bat,T2,repeat,,,,,counted on line 2
    Dorj,T2,counted,1/3,3,0.3333333333,3.000000,
    Tuya,C1,counted,1/2,2,0.5000000000,2.000000,
    Saran,O1,flagged,,,,,the site wasn't drawn

    """
  with_example(() => {
    write_sound_survey()
    write_file("drawn", "site\nT1\nT2\nC1\nI2\n")
    expect run_command("{inputs} --drawn drawn --csv weights")
      == CommandResult { exit_code: 1, stdout, stderr: one_flagged }
  })
}

test "a stratum's drawn districts may fall short only by those that draw no sites" with scenarios {
  stdout = """
    {weights_header}
    Bat,T1,counted,5/9,9/5,0.5555555556,1.800000,
    Bat,T2,repeat,,,,,counted on line 2
    Dorj,T2,counted,1/3,3,0.3333333333,3.000000,
    Saran,O1,counted,4/9,9/4,0.4444444444,2.250000,

    """
  with_example(() => {
    write_sound_survey()
    write_file("drawn", "site\nO1\nT2\nT1\n")
    expect run_command("{inputs} --drawn drawn --csv totals")
      == refusal("drawn:1: 1 district with drawn sites in Arkhangai, but the plan draws 2")

    write_file("plan", plan.replace("Chuluut,1", "Chuluut,0"))
    write_file("camps", sound_camps.replace("Tuya,C1\nTuya,T3\n", ""))
    write_file("interviews", sound_interviews.replace("Tuya,C1,150,120\n", ""))
    expect run_command("{inputs} --drawn drawn --csv weights") == CommandResult { stdout }
  })
}

test "the drawn sites are read like the other files" with scenarios {
  with_example(() => {
    write_sound_survey()
    expect run_command("{inputs} --drawn drawn") == refusal("drawn: no such file or folder")
    write_file("drawn", "\u{feff}Note; Site\r\n;\r\n\"by the\nwell\"; T1\r\n;T2\r\n;C1\r\n;O1\r\n")
    expect run_command("{inputs} --drawn drawn") == CommandResult {
      exit_code: 1,
      stdout: run_command(inputs).stdout,
      stderr: "survey-weights: drawn:3: quotes join several lines into one row\n",
    }
  })
}
