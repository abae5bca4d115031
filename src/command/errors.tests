// --errors, and its two warnings.
import server/scenarios { CommandResult, run_command, write_file }
import ../main { with_example }
import ./expected {
  errors_header, never_drawn, no_interview, one_flagged, too_high, warned, warning_from,
  weights_header,
}
import ./surveys { inputs, write_paired_draws, write_sound_survey, write_survey }

// These households share camps, districts and strata.
const mingled_camps =
  "Bat,T1 Bat,T2 Dorj,T2 Tuya,C1 Tuya,T3 Saran,O1 Saran,K2 Naran,I1 Naran,O3 Naran,T2 Oyun,I2"

// Writes a survey that draws `drawn` of the `size` sites of a single district.
fn write_tariat(drawn: Int, size: Size, camp_rows: Str, interview_rows: Str) {
  site_rows = List.filled_by(size, at => "T{at + 1},Tariat").join(" ")
  write_survey("Arkhangai,1,Tariat,{drawn}", site_rows, camp_rows, interview_rows)
}

test "--errors adds five columns to the totals" with scenarios {
  stdout = """
    {errors_header}
    households,2,4.00,0.00,0.00,0.00,4.00,4.00
    sheep,180,360.00,800.00,28.28,7.86,304.56,415.44
    goats,42,84.00,2888.00,53.74,63.98,42.00,189.33
    camels,0,0.00,0.00,0.00,,0.00,0.00

    """
  with_example(() => {
    write_tariat(
      2,
      4,
      "Bat,T1 Dorj,T2",
      "household,site,sheep,goats,camels Bat,T1,100,40,0 Dorj,T2,80,2,0",
    )
    expect run_command("{inputs} --errors --csv totals") == CommandResult { stdout }
  })
}

test "the errors are aligned right in the plain table" with scenarios {
  stdout = """
    household  site  status   chance  weight  chance_decimal  weight_decimal  note
    Bat        T1    counted  5/9     9/5       0.5555555556        1.800000
    Bat        T2    repeat                                                   counted on line 2
    Dorj       T2    counted  1/3     3         0.3333333333        3.000000
    Tuya       C1    counted  2/3     3/2       0.6666666667        1.500000
    Saran      O1    counted  17/27   27/17     0.6296296296        1.588235
    Naran      T2    counted  7/9     9/7       0.7777777778        1.285714
    Naran      I1    repeat                                                   counted on line 7
    Oyun       I2    counted  4/9     9/4       0.4444444444        2.250000

    total       sampled  weighted   variance  standard_error  cv_percent  low_95  high_95
    households        6     11.42      13.51            3.68       32.17    6.00    18.63
    sheep           905   1652.15  180029.04          424.30       25.68  905.00  2483.77
    goats           390    741.04   44793.70          211.65       28.56  390.00  1155.87

    """
  with_example(() => {
    write_paired_draws(
      mingled_camps,
      "household,site,sheep,goats Bat,T1,210,90 Bat,T2,210,90 Dorj,T2,80,45 Tuya,C1,150,120 "
        + "Saran,O1,300,60 Naran,T2,40,0 Naran,I1,40,0 Oyun,I2,125,75",
    )
    expect run_command("{inputs} --errors") == CommandResult { stdout }
  })
}

test "strays, repeats, unlisted camps and other columns add nothing to the errors" with scenarios {
  stdout = """
    {errors_header}
    households,6,11.42,13.51,3.68,32.17,6.00,18.63
    goats,390,741.04,44793.70,211.65,28.56,390.00,1155.87
    sheep,905,1652.15,180029.04,424.30,25.68,905.00,2483.77

    """
  warning = "{one_flagged}; "
    + "1 interview repeated with different livestock; "
    + "1 interview with a camp that isn't on the list of sites"
  with_example(() => {
    write_paired_draws(
      "{mingled_camps} Bold,T4 Dorj,X9",
      "household,site,year,sheep,goats Bold,T4,2026,500,500 Bat,T1,2026,210,90 Bat,T2,2026,999,1 "
        + "Dorj,T2,2026,80,45 Tuya,C1,2026,150,120 Saran,O1,2026,300,60 Naran,T2,2026,40,0 "
        + "Naran,I1,2026,40,0 Oyun,I2,2026,125,75",
    )
    write_file("drawn", "site\nT1\nT2\nC1\nC2\nO1\nO2\nI1\nI2\n")
    expect run_command("{inputs} --drawn drawn --livestock goats,sheep --errors --csv totals")
      == warned(stdout, warning)
  })
}

test "if nobody is counted, every variance is 0" with scenarios {
  stdout =
    "{errors_header}\nhouseholds,0,0.00,0.00,0.00,,0.00,0.00\nyaks,0,0.00,0.00,0.00,,0.00,0.00\n"
  with_example(() => {
    write_tariat(2, 4, "", "household,site,yaks Bat,T1,5")
    expect run_command("{inputs} --errors --csv totals") == warned(stdout, one_flagged)
  })
}

test "the errors of the largest count are exact, beside places that draw nothing" with scenarios {
  stdout = """
    {errors_header}
    households,2,4.00,6.00,2.45,61.24,2.00,8.80
    sheep,72057594037927941,216172782113783813.00,31153781151208965771182977975320576.00,176504337485538767.63,81.65,72057594037927941.00,562121283585439797.55
    goats,7,7.00,0.00,0.00,0.00,7.00,7.00

    """
  with_example(() => {
    write_survey(
      "Arkhangai,1,Tariat,2 Arkhangai,1,Chuluut,0 Zavkhan,1,Otgon,1 Khovd,0,Must,1",
      "T1,Tariat T2,Tariat T3,Tariat C1,Chuluut C2,Chuluut O1,Otgon M1,Must M2,Must",
      "Bat,T1 Bat,M1 Saran,O1 Saran,T3",
      "household,site,sheep,goats Bat,T1,72057594037927936,0 Saran,O1,5,7",
    )
    expect run_command("{inputs} --errors --csv totals")
      == warned(stdout, "{never_drawn}: stratum Khovd, district Chuluut")
  })
}

test "a variance that's just halfway goes to the even digit" with scenarios {
  stdout = """
    {errors_header}
    households,2,2.80,0.66,0.82,29.12,2.00,4.40
    horses,14,19.60,57.78,7.60,38.78,14.00,34.50
    camels,4,5.60,4.24,2.06,36.75,4.00,9.63

    """
  with_example(() => {
    write_tariat(
      3,
      7,
      "Bat,T1 Bat,T4 Dorj,T2 Dorj,T6",
      "household,site,horses,camels Bat,T1,3,1 Dorj,T2,11,3",
    )
    expect run_command("{inputs} --errors --csv totals") == CommandResult { stdout }
  })
}

test "a negative variance has no margin, and a warning unless it isn't printed" with scenarios {
  stdout = """
    {errors_header}
    households,3,5.20,-0.16,,,,
    horses,26,42.40,32.96,5.74,13.54,31.15,53.65

    """
  warning = "negative variance: households"
  with_example(() => {
    write_tariat(
      2,
      4,
      "Bat,T1 Bat,T4 Dorj,T2 Tuya,T1",
      "household,site,horses Bat,T1,12 Dorj,T2,6 Tuya,T1,8",
    )
    expect run_command("{inputs} --errors --csv totals") == warned(stdout, warning)
    expect run_command("{inputs} --errors --csv weights")
      == CommandResult { stdout: run_command("{inputs} --csv weights").stdout }
  })
}

test "a variance that's barely negative keeps its sign" with scenarios {
  stdout = "{errors_header}\nhouseholds,3,4.58,-0.36,,,,\nyaks,9,12.92,-0.00,,,,\n"
  warning = "negative variance: households, yaks"
  with_example(() => {
    write_tariat(
      2,
      6,
      "A,T1 A,T3 B,T2 B,T4 C,T1 C,T5 C,T6",
      "household,site,yaks A,T1,1 B,T2,3 C,T1,5",
    )
    expect run_command("{inputs} --errors --csv totals") == warned(stdout, warning)
  })
}

test "a plan that keeps sites apart gets a warning, unless no errors are printed" with scenarios {
  totals = """
    {errors_header}
    households,4,9.05,10.51,3.24,35.82,4.00,15.40
    sheep,740,1593.00,261075.98,510.96,32.08,740.00,2594.47

    """
  weights = """
    {weights_header}
    Bat,T1,counted,5/9,9/5,0.5555555556,1.800000,
    Bat,T2,repeat,,,,,counted on line 2
    Dorj,T2,counted,1/3,3,0.3333333333,3.000000,
    Tuya,C1,counted,1/2,2,0.5000000000,2.000000,
    Saran,O1,counted,4/9,9/4,0.4444444444,2.250000,

    """
  warning = "{too_high}: stratum Zavkhan, "
    + "district Chuluut, district Khangai, district Otgon, district Ider"
  with_example(() => {
    write_sound_survey()
    expect run_command("{inputs} --livestock sheep --errors --csv totals")
      == warned(totals, warning)
    expect run_command("{inputs} --errors --csv weights") == CommandResult { stdout: weights }
  })
}

test "the first ten places that keep sites apart are named, strata first" with scenarios {
  (count, ending) = each((8, ""), (9, ", ..."))
  names = List.filled_by(count, at => "d{9 - at}")
  first_eight = names[..8].map(name => "district {name}").join(", ")
  with_example(() => {
    // Z's first row comes before A's, though that district draws no sites.
    write_survey(
      names.map(name => "M,2,{name},1 ").join("") + "Z,1,z0,0 A,1,a1,1 A,1,a2,1 Z,1,z1,1 Z,1,z2,1",
      names.map(name => "{name}x,{name} {name}y,{name} ").join("") + "a1,a1 a2,a2 z1,z1 z2,z2",
      "",
      "household,site",
    )
    expect warning_from("{inputs} --errors")
      == "{no_interview}: M, Z, A; " + "{too_high}: stratum Z, stratum A, {first_eight}{ending}"
  })
}
