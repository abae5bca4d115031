// These tests run the real main on a simulated machine, with the files in example/. So do those in
// command/, which has a file for each subject.
import server/scenarios { CommandResult, run_command, start_command, write_file }
import ./command/expected {
  errors_header, joined, never_drawn, no_interview, one_flagged, refusal, row_each, sound_totals,
  too_high, warned, warning_from, weights_header,
}
import ./command/surveys {
  camps, inputs, interviews, plan, sites, sound_camps, sound_drawn, sound_interviews,
  write_arkhangai, write_paired_draws, write_sound_survey, write_survey,
}

pub fn with_example(scene: fn()) {
  scenarios.run(
    main,
    autostart: false,
    files: [("plan", plan), ("sites", sites), ("camps", camps), ("interviews", interviews)],
    scene,
  )
}

test "the example's weights, as CSV" with scenarios {
  stdout = """
    {weights_header}
    Bat,T1,counted,5/9,9/5,0.5555555556,1.800000,
    Bat,T2,repeat,,,,,counted on line 2
    Dorj,T2,counted,1/3,3,0.3333333333,3.000000,
    Tuya,C1,counted,1/2,2,0.5000000000,2.000000,
    Saran,O1,counted,4/9,9/4,0.4444444444,2.250000,
    Bold,X9,flagged,,,,,the site isn't on the list of sites

    """
  with_example(() => {
    expect run_command("{inputs} --csv weights") == warned(stdout, one_flagged)
  })
}

test "the example's totals, as CSV" with scenarios {
  stdout = """
    total,sampled,weighted
    households,4,9.05
    sheep,740,1593.00
    goats,315,672.00
    horses,45,94.60

    """
  with_example(() => {
    expect run_command("{inputs} --csv totals") == warned(stdout, one_flagged)
  })
}

test "a survey with nothing amiss prints both tables, and exits with 0" with scenarios {
  stdout = """
    household  site  status   chance  weight  chance_decimal  weight_decimal  note
    Bat        T2    counted  5/9     9/5       0.5555555556        1.800000
    Bat        T1    repeat                                                   counted on line 2

    total       sampled  weighted
    households        1      1.80
    ямаа             10     18.00

    """
  with_example(() => {
    write_arkhangai()
    write_file("camps", "household,site\nBat,T1\nBat,T2\n")
    write_file("interviews", "household,site,Ямаа\nBat,T2,10\nBat,T1,10\n")
    expect run_command(inputs) == CommandResult { stdout }
  })
}

test "an unlisted camp, and herds that differ, are pointed out" with scenarios {
  stdout = """
    {weights_header}
    Bat,T1,counted,5/9,9/5,0.5555555556,1.800000,unlisted camps add no chance: t3; T9
    Bat,T2,repeat,,,,,counted on line 2 with different livestock

    """
  warning = "1 interview with a camp that isn't on the list of sites; "
    + "1 interview repeated with different livestock"
  with_example(() => {
    write_arkhangai()
    write_file("camps", "household,site\nBat,T1\nBat,t3\nBat,T2\nBat,T9\n")
    write_file("interviews", "household,site,sheep\nBat,T1,10\nBat,T2,11\n")
    expect run_command("{inputs} --csv weights") == warned(stdout, warning)
  })
}

test "output that's lost is reported" with scenarios {
  with_example(() => {
    process = start_command(inputs)
    process.close_output()
    expect process.wait_for_exit(1m) == 3
  })
}

test "CSV output has each name just as it was given" with scenarios {
  name = `"=Бат, ""Том"""`
  stdout = "{weights_header}\n{name},T2,counted,1/3,3,0.3333333333,3.000000,\n"
  with_example(() => {
    write_arkhangai()
    write_file("camps", "season,site,household\nwinter,T2,{name}\n")
    write_file("interviews", "household,site\n{name},T2\n")
    expect run_command("{inputs} --csv weights") == CommandResult { stdout }
  })
}

test "two ditto marks can't hide a camp unnoticed" with scenarios {
  with_example(() => {
    write_arkhangai()
    write_file("camps", "household,site,season\nDorj,T2,winter\nBat,T1,\"\nBat,T2,\"\n")
    write_file("interviews", "household,site\nDorj,T2\nBat,T1\n")
    expect warning_from(inputs) == "camps:3: {joined}"
  })
}

test "joined lines are pointed out in any of the files" with scenarios {
  (name, contents) =
    each(("plan", plan), ("sites", sites), ("camps", camps), ("interviews", interviews))
  (first_heading, some(rest)) = contents.cut(',') else panic("a file has several columns")
  with_example(() => {
    write_file(name, concat(["\"", first_heading, "\n\",", rest]))
    expect warning_from(inputs).contains("{name}:1: {joined}")
  })
}

test "a camp under a misspelled household is pointed out" with scenarios {
  with_example(() => {
    write_arkhangai()
    write_file("camps", "household,site\nBat,T1\nBatt,T2\n")
    write_file("interviews", "household,site\nBat,T1\n")
    expect warning_from(inputs) == "1 household with camps but no interview: Batt"
  })
}

test "only the first ten households with no interview are named" with scenarios {
  (count, ending) = each((10, ""), (11, ", ..."))
  with_example(() => {
    write_file("camps", "household,site\n" + List.filled_by(count, at => "{at},T1\n").join(""))
    write_file("interviews", "household,site\n")
    expect warning_from(inputs)
      == "{count} households with camps but no interview: "
        + "0, 1, 2, 3, 4, 5, 6, 7, 8, 9{ending}; {no_interview}: Arkhangai, Zavkhan"
  })
}

test "a household that's typed in two cases counts twice, with a warning" with scenarios {
  (upper, lower) = each(("Bat", "bat"), ("Бат", "бат"))
  stdout = "total,sampled,weighted\nhouseholds,5,13.25\nsheep,950,2475.00\ngoats,405,1050.00\n"
  warning = "names differ only in case: households {upper} and {lower}"
  with_example(() => {
    for (file, text) in [("camps", sound_camps), ("interviews", sound_interviews)] {
      write_file(file, text.replace("Bat,T1", "{upper},T1").replace("Bat,T2", "{lower},T2"))
    }

    expect run_command("{inputs} --csv totals") == warned(stdout, warning)
  })
}

test "a stratum that's typed in two cases is two strata, with a warning" with scenarios {
  stdout = "total,sampled,weighted\nhouseholds,4,8.60\nsheep,740,1458.00\ngoats,315,645.00\n"
  warning = "names differ only in case: strata Zavkhan and zavkhan; " + "{no_interview}: zavkhan"
  with_example(() => {
    write_sound_survey()
    write_file("plan", plan.replace("Zavkhan,1,Ider", "zavkhan,1,Ider"))
    expect run_command("{inputs} --csv totals") == warned(stdout, warning)
  })
}

test "only the first ten names in two cases are given, whatever their kinds" with scenarios {
  (count, ending) = each((9, "strata Zavkhan and zavkhan"), (10, "households h9 and H9, ..."))
  rows = "household,site\n" + List.filled_by(count, at => "h{at},T1\nH{at},T1\n").join("")
  first_nine = List.filled_by(9, at => "households h{at} and H{at}").join(", ")
  with_example(() => {
    for file in ["camps", "interviews"] { write_file(file, rows) }
    write_file("plan", plan.replace("Zavkhan,1,Ider", "zavkhan,1,Ider"))
    expect warning_from(inputs)
      == "names differ only in case: {first_nine}, {ending}; " + "{no_interview}: Zavkhan, zavkhan"
  })
}

test "given the drawn sites, only the strays are flagged" with scenarios {
  stdout = """
    {weights_header}
    Tuya,T3,flagged,,,,,the site wasn't drawn
    Bat,T1,counted,5/9,9/5,0.5555555556,1.800000,
    Bat,T2,repeat,,,,,counted on line 3
    Dorj,T2,counted,1/3,3,0.3333333333,3.000000,
    Tuya,C1,counted,1/2,2,0.5000000000,2.000000,
    Saran,O1,counted,4/9,9/4,0.4444444444,2.250000,
    Zul,K1,flagged,,,,,the site wasn't drawn
    Bold,X9,flagged,,,,,the site isn't on the list of sites
    Dorj,T4,flagged,,,,,the site isn't one of the household's camps

    """
  warning = "4 interviews flagged and given no weight"
  with_example(() => {
    write_file("camps", sound_camps + "Zul,K1\nBold,X9\n")
    write_file(
      "interviews",
      sound_interviews.replace("goats\n", "goats\nTuya,T3,140,120\n")
        + "Zul,K1,50,20\nBold,X9,95,30\nDorj,T4,80,45\n",
    )
    write_file("drawn", sound_drawn)
    expect run_command("{inputs} --drawn drawn --csv weights") == warned(stdout, warning)
  })
}

test "a site that wasn't drawn is flagged, even where the plan had room for it" with scenarios {
  stdout = """
    {weights_header}
    Bat,T1,counted,5/9,9/5,0.5555555556,1.800000,
    Bat,T2,repeat,,,,,counted on line 2
    Dorj,T2,counted,1/3,3,0.3333333333,3.000000,
    Tuya,C1,counted,1/2,2,0.5000000000,2.000000,
    Saran,O1,flagged,,,,,the site wasn't drawn

    """
  with_example(() => {
    write_sound_survey()
    write_file("drawn", "site\nT1\nT2\nC1\nI2\n")
    expect run_command("{inputs} --drawn drawn --csv weights") == warned(stdout, one_flagged)
  })
}

test "a stratum's drawn districts may fall short only by those that draw no sites" with scenarios {
  stdout = """
    {weights_header}
    Bat,T1,counted,5/9,9/5,0.5555555556,1.800000,
    Bat,T2,repeat,,,,,counted on line 2
    Dorj,T2,counted,1/3,3,0.3333333333,3.000000,
    Saran,O1,counted,4/9,9/4,0.4444444444,2.250000,

    """
  with_example(() => {
    write_sound_survey()
    write_file("drawn", "site\nO1\nT2\nT1\n")
    expect run_command("{inputs} --drawn drawn --csv totals")
      == refusal("drawn:1: 1 district with drawn sites in Arkhangai, but the plan draws 2")

    write_file("plan", plan.replace("Chuluut,1", "Chuluut,0"))
    write_file("camps", sound_camps.replace("Tuya,C1\nTuya,T3\n", ""))
    write_file("interviews", sound_interviews.replace("Tuya,C1,150,120\n", ""))
    expect run_command("{inputs} --drawn drawn --csv weights")
      == warned(stdout, "{never_drawn}: district Chuluut")
  })
}

// Writes a survey that draws `drawn` of the `size` sites of a single district.
fn write_tariat(drawn: Int, size: Size, camp_rows: Str, interview_rows: Str) {
  site_rows = List.filled_by(size, at => "T{at + 1},Tariat").join(" ")
  write_survey("Arkhangai,1,Tariat,{drawn}", site_rows, camp_rows, interview_rows)
}

test "--errors adds five columns to the totals" with scenarios {
  stdout = """
    {errors_header}
    households,2,4.00,0.00,0.00,0.00,4.00,4.00
    sheep,180,360.00,800.00,28.28,7.86,304.56,415.44
    goats,42,84.00,2888.00,53.74,63.98,42.00,189.33
    camels,0,0.00,0.00,0.00,,0.00,0.00

    """
  with_example(() => {
    write_tariat(
      2,
      4,
      "Bat,T1 Dorj,T2",
      "household,site,sheep,goats,camels Bat,T1,100,40,0 Dorj,T2,80,2,0",
    )
    expect run_command("{inputs} --errors --csv totals") == CommandResult { stdout }
  })
}

// These households share camps, districts and strata.
const mingled_camps =
  "Bat,T1 Bat,T2 Dorj,T2 Tuya,C1 Tuya,T3 Saran,O1 Saran,K2 Naran,I1 Naran,O3 Naran,T2 Oyun,I2"

test "the errors are aligned right in the plain table" with scenarios {
  stdout = """
    household  site  status   chance  weight  chance_decimal  weight_decimal  note
    Bat        T1    counted  5/9     9/5       0.5555555556        1.800000
    Bat        T2    repeat                                                   counted on line 2
    Dorj       T2    counted  1/3     3         0.3333333333        3.000000
    Tuya       C1    counted  2/3     3/2       0.6666666667        1.500000
    Saran      O1    counted  17/27   27/17     0.6296296296        1.588235
    Naran      T2    counted  7/9     9/7       0.7777777778        1.285714
    Naran      I1    repeat                                                   counted on line 7
    Oyun       I2    counted  4/9     9/4       0.4444444444        2.250000

    total       sampled  weighted   variance  standard_error  cv_percent  low_95  high_95
    households        6     11.42      13.51            3.68       32.17    6.00    18.63
    sheep           905   1652.15  180029.04          424.30       25.68  905.00  2483.77
    goats           390    741.04   44793.70          211.65       28.56  390.00  1155.87

    """
  with_example(() => {
    write_paired_draws(
      mingled_camps,
      "household,site,sheep,goats Bat,T1,210,90 Bat,T2,210,90 Dorj,T2,80,45 Tuya,C1,150,120 "
        + "Saran,O1,300,60 Naran,T2,40,0 Naran,I1,40,0 Oyun,I2,125,75",
    )
    expect run_command("{inputs} --errors") == CommandResult { stdout }
  })
}

test "strays, repeats, unlisted camps and other columns add nothing to the errors" with scenarios {
  stdout = """
    {errors_header}
    households,6,11.42,13.51,3.68,32.17,6.00,18.63
    goats,390,741.04,44793.70,211.65,28.56,390.00,1155.87
    sheep,905,1652.15,180029.04,424.30,25.68,905.00,2483.77

    """
  warning = "{one_flagged}; "
    + "1 interview repeated with different livestock; "
    + "1 interview with a camp that isn't on the list of sites"
  with_example(() => {
    write_paired_draws(
      "{mingled_camps} Bold,T4 Dorj,X9",
      "household,site,year,sheep,goats Bold,T4,2026,500,500 Bat,T1,2026,210,90 Bat,T2,2026,999,1 "
        + "Dorj,T2,2026,80,45 Tuya,C1,2026,150,120 Saran,O1,2026,300,60 Naran,T2,2026,40,0 "
        + "Naran,I1,2026,40,0 Oyun,I2,2026,125,75",
    )
    write_file("drawn", "site\nT1\nT2\nC1\nC2\nO1\nO2\nI1\nI2\n")
    expect run_command("{inputs} --drawn drawn --livestock goats,sheep --errors --csv totals")
      == warned(stdout, warning)
  })
}

test "a negative variance has no margin, and a warning unless it isn't printed" with scenarios {
  stdout = """
    {errors_header}
    households,3,5.20,-0.16,,,,
    horses,26,42.40,32.96,5.74,13.54,31.15,53.65

    """
  warning = "negative variance: households"
  with_example(() => {
    write_tariat(
      2,
      4,
      "Bat,T1 Bat,T4 Dorj,T2 Tuya,T1",
      "household,site,horses Bat,T1,12 Dorj,T2,6 Tuya,T1,8",
    )
    expect run_command("{inputs} --errors --csv totals") == warned(stdout, warning)
    expect run_command("{inputs} --errors --csv weights")
      == CommandResult { stdout: run_command("{inputs} --csv weights").stdout }
  })
}

test "a variance that's barely negative keeps its sign" with scenarios {
  stdout = "{errors_header}\nhouseholds,3,4.58,-0.36,,,,\nyaks,9,12.92,-0.00,,,,\n"
  warning = "negative variance: households, yaks"
  with_example(() => {
    write_tariat(
      2,
      6,
      "A,T1 A,T3 B,T2 B,T4 C,T1 C,T5 C,T6",
      "household,site,yaks A,T1,1 B,T2,3 C,T1,5",
    )
    expect run_command("{inputs} --errors --csv totals") == warned(stdout, warning)
  })
}

test "the errors of the largest count are exact, beside places that draw nothing" with scenarios {
  stdout = """
    {errors_header}
    households,2,4.00,6.00,2.45,61.24,2.00,8.80
    sheep,72057594037927941,216172782113783813.00,31153781151208965771182977975320576.00,176504337485538767.63,81.65,72057594037927941.00,562121283585439797.55
    goats,7,7.00,0.00,0.00,0.00,7.00,7.00

    """
  with_example(() => {
    write_survey(
      "Arkhangai,1,Tariat,2 Arkhangai,1,Chuluut,0 Zavkhan,1,Otgon,1 Khovd,0,Must,1",
      "T1,Tariat T2,Tariat T3,Tariat C1,Chuluut C2,Chuluut O1,Otgon M1,Must M2,Must",
      "Bat,T1 Bat,M1 Saran,O1 Saran,T3",
      "household,site,sheep,goats Bat,T1,72057594037927936,0 Saran,O1,5,7",
    )
    expect run_command("{inputs} --errors --csv totals")
      == warned(stdout, "{never_drawn}: stratum Khovd, district Chuluut")
  })
}

test "a variance that's just halfway goes to the even digit" with scenarios {
  stdout = """
    {errors_header}
    households,2,2.80,0.66,0.82,29.12,2.00,4.40
    horses,14,19.60,57.78,7.60,38.78,14.00,34.50
    camels,4,5.60,4.24,2.06,36.75,4.00,9.63

    """
  with_example(() => {
    write_tariat(
      3,
      7,
      "Bat,T1 Bat,T4 Dorj,T2 Dorj,T6",
      "household,site,horses,camels Bat,T1,3,1 Dorj,T2,11,3",
    )
    expect run_command("{inputs} --errors --csv totals") == CommandResult { stdout }
  })
}

test "if nobody is counted, every variance is 0" with scenarios {
  stdout =
    "{errors_header}\nhouseholds,0,0.00,0.00,0.00,,0.00,0.00\nyaks,0,0.00,0.00,0.00,,0.00,0.00\n"
  with_example(() => {
    write_tariat(2, 4, "", "household,site,yaks Bat,T1,5")
    expect run_command("{inputs} --errors --csv totals") == warned(stdout, one_flagged)
  })
}

test "a plan that keeps sites apart gets a warning, unless no errors are printed" with scenarios {
  totals = """
    {errors_header}
    households,4,9.05,10.51,3.24,35.82,4.00,15.40
    sheep,740,1593.00,261075.98,510.96,32.08,740.00,2594.47

    """
  weights = """
    {weights_header}
    Bat,T1,counted,5/9,9/5,0.5555555556,1.800000,
    Bat,T2,repeat,,,,,counted on line 2
    Dorj,T2,counted,1/3,3,0.3333333333,3.000000,
    Tuya,C1,counted,1/2,2,0.5000000000,2.000000,
    Saran,O1,counted,4/9,9/4,0.4444444444,2.250000,

    """
  warning = "{too_high}: stratum Zavkhan, "
    + "district Chuluut, district Khangai, district Otgon, district Ider"
  with_example(() => {
    write_sound_survey()
    expect run_command("{inputs} --livestock sheep --errors --csv totals")
      == warned(totals, warning)
    expect run_command("{inputs} --errors --csv weights") == CommandResult { stdout: weights }
  })
}

test "the first ten places that keep sites apart are named, strata first" with scenarios {
  (count, ending) = each((8, ""), (9, ", ..."))
  names = List.filled_by(count, at => "d{9 - at}")
  first_eight = names[..8].map(name => "district {name}").join(", ")
  with_example(() => {
    // Z's first row comes before A's, though that district draws no sites.
    write_survey(
      names.map(name => "M,2,{name},1 ").join("") + "Z,1,z0,0 A,1,a1,1 A,1,a2,1 Z,1,z1,1 Z,1,z2,1",
      names.map(name => "{name}x,{name} {name}y,{name} ").join("") + "a1,a1 a2,a2 z1,z1 z2,z2",
      "",
      "household,site",
    )
    expect warning_from("{inputs} --errors")
      == "{no_interview}: M, Z, A; " + "{too_high}: stratum Z, stratum A, {first_eight}{ending}"
  })
}

// Writes a survey whose households each keep to one stratum, and in which nobody camps in Увс.
fn write_three_strata(more_camps: Str = "", more_interviews: Str = "") {
  write_paired_draws(
    "Bat,T1 Bat,T2 Dorj,T2 Tuya,C1 Tuya,T3 Saran,O1 Saran,E2 Naran,I1 Naran,O3 Oyun,I2 "
      + more_camps,
    "household,site,sheep,goats Saran,O1,300,60 Bat,T1,210,90 Naran,I1,40,0 Dorj,T2,80,45 "
      + "Bat,T2,210,90 Oyun,I2,125,75 Tuya,C1,150,120 Naran,O3,40,0 {more_interviews}",
    more_plan: "Увс,1,Sagil,2",
    more_sites: "S1,Sagil S2,Sagil S3,Sagil",
  )
}

test "--stratum narrows both tables, and notes keep the file's lines" with scenarios {
  stdout = """
    household  site  status   chance  weight  chance_decimal  weight_decimal  note
    Bat        T1    counted  5/9     9/5       0.5555555556        1.800000
    Dorj       T2    counted  1/3     3         0.3333333333        3.000000
    Bat        T2    repeat                                                   counted on line 3
    Tuya       C1    counted  2/3     3/2       0.6666666667        1.500000

    total       sampled  weighted
    households        3      6.30
    sheep           440    843.00
    goats           255    477.00

    """
  with_example(() => {
    write_three_strata()
    expect run_command("{inputs} --stratum Arkhangai") == warned(stdout, "{no_interview}: Увс")
  })
}

test "a stratum has its own errors, and spaces around its name don't matter" with scenarios {
  stdout = """
    {errors_header}
    households,3,4.95,2.50,1.58,31.91,3.00,8.05
    sheep,465,701.25,38909.60,197.26,28.13,465.00,1087.87
    goats,135,240.75,13984.31,118.26,49.12,135.00,472.53

    """
  with_example(() => {
    write_three_strata()
    expect run_command("{inputs} --stratum ' Zavkhan ' --errors --csv totals")
      == warned(stdout, "{no_interview}: Увс")
  })
}

test "a stratum lists its strays, and needs the whole survey's drawn sites" with scenarios {
  stdout = """
    {weights_header}
    Bat,T1,counted,5/9,9/5,0.5555555556,1.800000,
    Dorj,T2,counted,1/3,3,0.3333333333,3.000000,
    Bat,T2,repeat,,,,,counted on line 3
    Tuya,C1,counted,2/3,3/2,0.6666666667,1.500000,
    Bold,K1,flagged,,,,,the site wasn't drawn

    """
  with_example(() => {
    write_three_strata("Bold,K1", "Bold,K1,55,5")
    write_file("drawn", "site\nT1\nT2\nC1\nC2\nO1\nO3\nI1\nI2\nS1\nS2\n")
    expect run_command("{inputs} --stratum Arkhangai --csv weights --drawn drawn")
      == warned(stdout, "{one_flagged}; {no_interview}: Увс")

    write_three_strata()
    write_file("drawn", "site\nT1\nT2\nC1\nC2\n")
    expect run_command("{inputs} --stratum Arkhangai --csv totals --drawn drawn")
      == refusal("drawn:1: 0 districts with drawn sites in Zavkhan, but the plan draws 2")
  })
}

test "an interview at an unlisted site is in no stratum, but still gets its warning"
    with scenarios {
  stdout = """
    household  site  status   chance  weight  chance_decimal  weight_decimal  note
    Saran      O1    counted  5/6     6/5       0.8333333333        1.200000
    Naran      I1    counted  2/3     3/2       0.6666666667        1.500000
    Oyun       I2    counted  4/9     9/4       0.4444444444        2.250000
    Naran      O3    repeat                                                   counted on line 4

    total       sampled  weighted
    households        3      4.95
    goats           135    240.75

    """
  with_example(() => {
    write_three_strata("Bold,X9", "Bold,X9,55,5")
    expect run_command("{inputs} --stratum Zavkhan --livestock goats")
      == warned(stdout, "{one_flagged}; {no_interview}: Увс")
  })
}

test "a stratum where nobody camps has totals and variances of 0" with scenarios {
  stdout = """
    household  site  status  chance  weight  chance_decimal  weight_decimal  note

    total       sampled  weighted  variance  standard_error  cv_percent  low_95  high_95
    households        0      0.00      0.00            0.00                0.00     0.00
    sheep             0      0.00      0.00            0.00                0.00     0.00
    goats             0      0.00      0.00            0.00                0.00     0.00

    """
  with_example(() => {
    write_three_strata()
    expect run_command("{inputs} --stratum Увс --errors") == warned(stdout, "{no_interview}: Увс")
  })
}

test "a wrong --stratum gives no results" with scenarios {
  with_example(() => {
    write_three_strata()
    for name in ["", " "] {
      expect run_command("{inputs} --stratum '{name}'") == refusal("--stratum: the name is blank")
    }

    for name in ["arkhangai", "Tariat"] {
      expect run_command("{inputs} --stratum {name}")
        == refusal("--stratum: {name} isn't a stratum of the plan")
    }
  })
}

test "--stratum matches whether its й is typed as one character or two" with scenarios {
  stdout = "total,sampled,weighted\nhouseholds,1,1.00\n"
  with_example(() => {
    write_survey("Алта\u{439},1,Tonkhil,1", "T1,Tonkhil", "Bat,T1", "household,site Bat,T1")
    expect run_command("{inputs} --stratum Алта\u{438}\u{306} --csv totals")
      == CommandResult { stdout }
  })
}

test "a household counts in a stratum if it camps there, wherever it was interviewed"
    with scenarios {
  weights = """
    {weights_header}
    Saran,O1,counted,17/18,18/17,0.9444444444,1.058824,
    Bat,T1,counted,23/27,27/23,0.8518518519,1.173913,
    Saran,S1,repeat,,,,,counted on line 2
    Dorj,S1,flagged,,,,,the site isn't one of the household's camps

    """
  totals = "total,sampled,weighted\nhouseholds,2,2.23\nsheep,510,564.17\ngoats,150,169.18\n"
  with_example(() => {
    write_three_strata("Saran,S1 Bat,S3", "Saran,S1,300,60 Dorj,S1,80,45")
    expect run_command("{inputs} --stratum Увс --csv weights") == warned(weights, one_flagged)
    expect run_command("{inputs} --stratum Увс --csv totals") == warned(totals, one_flagged)
  })
}

test "a negative variance is the stratum's, but sites that are kept apart may be anywhere"
    with scenarios {
  with_example(() => {
    write_survey(
      "Arkhangai,1,Tariat,2 Zavkhan,1,Otgon,1",
      "T1,Tariat T2,Tariat T3,Tariat T4,Tariat O1,Otgon O2,Otgon",
      "Bat,T1 Bat,T4 Dorj,T2 Tuya,T1 Saran,O1",
      "household,site,yaks Bat,T1,1 Dorj,T2,1 Tuya,T1,1 Saran,O1,0",
    )
    apart = "{too_high}: district Otgon"
    expect warning_from("{inputs} --errors") == "negative variance: yaks; {apart}"
    expect warning_from("{inputs} --errors --stratum Arkhangai")
      == "negative variance: households, yaks; {apart}"
    expect warning_from("{inputs} --errors --stratum Zavkhan") == apart
  })
}

test "camps in other columns, headed or not, add nothing but a warning" with scenarios {
  stdout = "total,sampled,weighted\nhouseholds,4,16.50\nsheep,740,3345.00\ngoats,315,1305.00\n"
  with_example(() => {
    write_file(
      "camps",
      "household,site,site_2,\nBat,T1,T2,\nDorj,T2,T2,X9\nTuya,C1,,T3\nSaran,O1,K2,\n",
    )
    write_file("interviews", sound_interviews.replace("Bat,T2,210,90\n", ""))
    expect run_command("{inputs} --csv totals") == warned(stdout, "{row_each}: Bat, Tuya, Saran")
  })
}

test "another column may repeat a camp that has its own row" with scenarios {
  with_example(() => {
    write_sound_survey()
    write_file(
      "camps",
      "household,site,winter_camp\nBat,T1,T2\nBat,T2,T2\nDorj,T2,unknown\n"
        + "Tuya,C1,\nTuya,T3,C1\nSaran,O1,K2\nSaran,K2,K2\n",
    )
    expect run_command("{inputs} --stratum Arkhangai --csv totals")
      == CommandResult { stdout: sound_totals }
  })
}

test "only the first ten households that lose a camp are named" with scenarios {
  (count, ending) = each((10, ""), (11, ", ..."))
  rows = List.filled_by(count, at => "{at},T1,T2\n{at},T1,T3\n").join("")
  with_example(() => {
    // A household that's named after a site loses no camp by that.
    write_file("camps", "household,site,site_2\nT4,T1,\n{rows}")
    expect warning_from(inputs).starts_with("{row_each}: 0, 1, 2, 3, 4, 5, 6, 7, 8, 9{ending}; ")
  })
}

test "a stratum with no interview gets a warning, whatever the options" with scenarios {
  stdout = "total,sampled,weighted\nhouseholds,3,6.80\nsheep,440,918.00\ngoats,255,537.00\n"
  with_example(() => {
    write_file("camps", sound_camps.replace("Saran,O1\nSaran,K2\n", ""))
    write_file("interviews", sound_interviews.replace("Saran,O1,300,60\n", ""))
    write_file("drawn", sound_drawn)
    for options in ["", "--drawn drawn", "--stratum Arkhangai"] {
      expect run_command("{inputs} --csv totals {options}")
        == warned(stdout, "{no_interview}: Zavkhan")
    }
  })
}

test "only the first ten strata with no interview are named" with scenarios {
  (count, ending) = each((10, ""), (11, ", ..."))
  plan_rows = List.filled_by(count, at => "{at},1,d{at},1").join(" ")
  site_rows = List.filled_by(count, at => "s{at},d{at}").join(" ")
  with_example(() => {
    write_survey(plan_rows, site_rows, "", "household,site")
    expect warning_from(inputs) == "{no_interview}: 0, 1, 2, 3, 4, 5, 6, 7, 8, 9{ending}"
  })
}

test "places that the plan never draws get a warning, whichever stratum is chosen" with scenarios {
  stdout = "total,sampled,weighted\nhouseholds,1,3.00\nsheep,80,240.00\ngoats,45,135.00\n"
  warning = "{never_drawn}: stratum Uvs, district Ider"
  with_example(() => {
    write_sound_survey()
    write_file("plan", concat([plan.replace("Ider,1", "Ider,0"), "Uvs,0,Sagil,2\n"]))
    write_file("sites", concat([sites, "S1,Sagil\nS2,Sagil\n"]))
    write_file("camps", sound_camps + "Dorj,S1\n")
    expect run_command("{inputs} --stratum Uvs --csv totals") == warned(stdout, warning)
    expect run_command("{inputs} --stratum Arkhangai --csv totals") == warned(sound_totals, warning)
  })
}

test "the first ten places that are never drawn are named, strata first" with scenarios {
  (count, ending) = each((9, ""), (10, ", ..."))
  plan_rows = List.filled_by(count, at => "M,1,{at},0 ").join("") + "Z,0,z,1"
  site_rows = List.filled_by(count, at => "s{at},{at} ").join("") + "z1,z"
  first_nine = List.filled_by(9, at => "district {at}").join(", ")
  with_example(() => {
    write_survey(plan_rows, site_rows, "", "household,site")
    expect warning_from(inputs) == "{never_drawn}: stratum Z, {first_nine}{ending}"
  })
}

test "a harmless note doesn't hide later ditto marks" with scenarios {
  stdout = "total,sampled,weighted\nhouseholds,4,12.80\nsheep,740,2718.00\ngoats,315,897.00\n"
  with_example(() => {
    write_sound_survey()
    write_file(
      "camps",
      "household,site,note\nBat,T1,\"two\nlines\"\nBat,T2,\nDorj,T2,\nTuya,C1,\nTuya,T3,\n"
        + "Saran,O1,\"\nSaran,K2,\"\n",
    )
    expect run_command("{inputs} --csv totals") == warned(stdout, "camps:2: {joined}, also at 8")
  })
}

test "too many sites or districts flag every interview there" with scenarios {
  stdout = """
    {weights_header}
    Tuya,T3,flagged,,,,,3 sites in Tariat have interviews but the plan draws 2
    Bat,T1,flagged,,,,,3 sites in Tariat have interviews but the plan draws 2
    Bat,T2,flagged,,,,,3 sites in Tariat have interviews but the plan draws 2
    Dorj,T2,flagged,,,,,3 sites in Tariat have interviews but the plan draws 2
    Tuya,C1,counted,1/2,2,0.5000000000,2.000000,
    Saran,O1,flagged,,,,,2 districts in Zavkhan have interviews but the plan draws 1
    Oyun,I1,flagged,,,,,2 districts in Zavkhan have interviews but the plan draws 1

    """
  with_example(() => {
    write_file("camps", sound_camps + "Oyun,I1\n")
    write_file(
      "interviews",
      "household,site,sheep\nTuya,T3,140\nBat,T1,210\nBat,T2,210\nDorj,T2,80\nTuya,C1,150\n"
        + "Saran,O1,300\nOyun,I1,60\n",
    )
    expect run_command("{inputs} --csv weights")
      == warned(stdout, "6 interviews flagged and given no weight")
  })
}

test "each warning about an interview has a note, and they're summed up as they first occur"
    with scenarios {
  stdout = """
    {weights_header}
    Bat,T1,counted,5/9,9/5,0.5555555556,1.800000,
    Bat,T2,repeat,,,,,counted on line 2 with different livestock
    Dorj,T2,counted,1/3,3,0.3333333333,3.000000,unlisted camps add no chance: X9; X8
    Tuya,C1,counted,1/2,2,0.5000000000,2.000000,
    Saran,O1,counted,4/9,9/4,0.4444444444,2.250000,
    Oyun,I1,flagged,,,,,the plan draws no sites in Ider
    Zul,S1,flagged,,,,,the plan draws no districts in Uvs

    """
  warning = "1 interview repeated with different livestock; "
    + "1 interview with a camp that isn't on the list of sites; "
    + "2 interviews flagged and given no weight; {never_drawn}: stratum Uvs, district Ider"
  with_example(() => {
    write_file("plan", concat([plan.replace("Ider,1", "Ider,0"), "Uvs,0,Sagil,1\n"]))
    write_file("sites", concat([sites, "S1,Sagil\n"]))
    write_file("camps", sound_camps + "Dorj,X9\nDorj,X8\nOyun,I1\nZul,S1\n")
    write_file(
      "interviews",
      "household,site,sheep\nBat,T1,210\nBat,T2,200\nDorj,T2,80\nTuya,C1,150\nSaran,O1,300\n"
        + "Oyun,I1,60\nZul,S1,5\n",
    )
    expect run_command("{inputs} --csv weights") == warned(stdout, warning)
  })
}

test "a survey that gets every warning has them in order" with scenarios {
  stdout = "{errors_header}\nhouseholds,3,4.58,-0.36,,,,\nyaks,9,12.92,-0.00,,,,\n"
  warnings: List<Text> = [
    "camps:2: {joined}",
    "{row_each}: Dorj",
    one_flagged,
    "1 interview with a camp that isn't on the list of sites",
    "1 interview repeated with different livestock",
    "1 household with camps but no interview: Saran",
    "names differ only in case: sites O1 and o1",
    "{no_interview}: Zavkhan",
    "{never_drawn}: stratum Uvs",
    "negative variance: households, yaks",
    "{too_high}: district Otgon",
  ]
  with_example(() => {
    write_survey(
      "Arkhangai,1,Tariat,2 Zavkhan,1,Otgon,1 Uvs,0,Sagil,1",
      "T1,Tariat T2,Tariat T3,Tariat T4,Tariat T5,Tariat T6,Tariat O1,Otgon o1,Otgon S1,Sagil",
      "",
      "household,site,yaks Bold,T1,2 Bat,T1,1 Dorj,T2,3 Tuya,T1,5 Bat,T1,4",
    )
    write_file(
      "camps",
      "household,site,note\nBat,T1,\"by the\nwell\"\nBat,T3,\nDorj,T2,T6\nDorj,T4,\n"
        + "Tuya,T1,\nTuya,T5,\nTuya,T6,\nTuya,X9,\nSaran,O1,\n",
    )
    expect run_command("{inputs} --errors --csv totals") == warned(stdout, warnings.join("; "))
  })
}

test "households with no interview add nothing to the totals" with scenarios {
  stdout = "total,sampled,weighted\nhouseholds,4,9.05\nsheep,740,1593.00\n"
  warning =
    "11 households with camps but no interview: H1, H2, H3, H4, H5, H6, H7, H8, H9, H10, ..."
  with_example(() => {
    write_sound_survey()
    write_file("camps", sound_camps + List.filled_by(11, at => "H{at + 1},T1\n").join(""))
    expect run_command("{inputs} --livestock sheep --csv totals") == warned(stdout, warning)
  })
}

test "a stratum's errors include a household that was met elsewhere, and need no livestock"
    with scenarios {
  stdout = "{errors_header}\nhouseholds,2,4.25,3.15,1.77,41.73,2.00,7.73\n"
  warning = "{too_high}: stratum Zavkhan, "
    + "district Chuluut, district Khangai, district Otgon, district Ider"
  with_example(() => {
    write_file("camps", sound_camps + "Dorj,I2\n")
    write_file("interviews", "household,site\nBat,T1\nBat,T2\nDorj,T2\nTuya,C1\nSaran,O1\n")
    expect run_command("{inputs} --stratum Zavkhan --errors --csv totals")
      == warned(stdout, warning)
  })
}
