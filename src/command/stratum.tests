// --stratum, which narrows the results to one stratum of the plan.
import server/scenarios { CommandResult, run_command, write_file }
import ../main { with_example }
import ./expected {
  errors_header, no_interview, one_flagged, refusal, too_high, warned, warning_from, weights_header,
}
import ./surveys { inputs, sound_camps, write_paired_draws, write_survey }

// Writes a survey whose households each keep to one stratum, and in which nobody camps in Увс.
fn write_three_strata(more_camps: Str = "", more_interviews: Str = "") {
  write_paired_draws(
    "Bat,T1 Bat,T2 Dorj,T2 Tuya,C1 Tuya,T3 Saran,O1 Saran,E2 Naran,I1 Naran,O3 Oyun,I2 "
      + more_camps,
    "household,site,sheep,goats Saran,O1,300,60 Bat,T1,210,90 Naran,I1,40,0 Dorj,T2,80,45 "
      + "Bat,T2,210,90 Oyun,I2,125,75 Tuya,C1,150,120 Naran,O3,40,0 {more_interviews}",
    more_plan: "Увс,1,Sagil,2",
    more_sites: "S1,Sagil S2,Sagil S3,Sagil",
  )
}

test "--stratum narrows both tables, and notes keep the file's lines" with scenarios {
  stdout = """
    household  site  status   chance  weight  chance_decimal  weight_decimal  note
    Bat        T1    counted  5/9     9/5       0.5555555556        1.800000
    Dorj       T2    counted  1/3     3         0.3333333333        3.000000
    Bat        T2    repeat                                                   counted on line 3
    Tuya       C1    counted  2/3     3/2       0.6666666667        1.500000

    total       sampled  weighted
    households        3      6.30
    sheep           440    843.00
    goats           255    477.00

    """
  with_example(() => {
    write_three_strata()
    expect run_command("{inputs} --stratum Arkhangai") == warned(stdout, "{no_interview}: Увс")
  })
}

test "a household counts in a stratum if it camps there, wherever it was interviewed"
    with scenarios {
  weights = """
    {weights_header}
    Saran,O1,counted,17/18,18/17,0.9444444444,1.058824,
    Bat,T1,counted,23/27,27/23,0.8518518519,1.173913,
    Saran,S1,repeat,,,,,counted on line 2
    Dorj,S1,flagged,,,,,the site isn't one of the household's camps

    """
  totals = "total,sampled,weighted\nhouseholds,2,2.23\nsheep,510,564.17\ngoats,150,169.18\n"
  with_example(() => {
    write_three_strata("Saran,S1 Bat,S3", "Saran,S1,300,60 Dorj,S1,80,45")
    expect run_command("{inputs} --stratum Увс --csv weights") == warned(weights, one_flagged)
    expect run_command("{inputs} --stratum Увс --csv totals") == warned(totals, one_flagged)
  })
}

test "a stratum lists its strays, and needs the whole survey's drawn sites" with scenarios {
  stdout = """
    {weights_header}
    Bat,T1,counted,5/9,9/5,0.5555555556,1.800000,
    Dorj,T2,counted,1/3,3,0.3333333333,3.000000,
    Bat,T2,repeat,,,,,counted on line 3
    Tuya,C1,counted,2/3,3/2,0.6666666667,1.500000,
    Bold,K1,flagged,,,,,the site wasn't drawn

    """
  with_example(() => {
    write_three_strata("Bold,K1", "Bold,K1,55,5")
    write_file("drawn", "site\nT1\nT2\nC1\nC2\nO1\nO3\nI1\nI2\nS1\nS2\n")
    expect run_command("{inputs} --stratum Arkhangai --csv weights --drawn drawn")
      == warned(stdout, "{one_flagged}; {no_interview}: Увс")

    write_three_strata()
    write_file("drawn", "site\nT1\nT2\nC1\nC2\n")
    expect run_command("{inputs} --stratum Arkhangai --csv totals --drawn drawn")
      == refusal("drawn:1: 0 districts with drawn sites in Zavkhan, but the plan draws 2")
  })
}

test "an interview at an unlisted site is in no stratum, but still gets its warning"
    with scenarios {
  stdout = """
    household  site  status   chance  weight  chance_decimal  weight_decimal  note
    Saran      O1    counted  5/6     6/5       0.8333333333        1.200000
    Naran      I1    counted  2/3     3/2       0.6666666667        1.500000
    Oyun       I2    counted  4/9     9/4       0.4444444444        2.250000
    Naran      O3    repeat                                                   counted on line 4

    total       sampled  weighted
    households        3      4.95
    goats           135    240.75

    """
  with_example(() => {
    write_three_strata("Bold,X9", "Bold,X9,55,5")
    expect run_command("{inputs} --stratum Zavkhan --livestock goats")
      == warned(stdout, "{one_flagged}; {no_interview}: Увс")
  })
}

test "a stratum has its own errors, and spaces around its name don't matter" with scenarios {
  stdout = """
    {errors_header}
    households,3,4.95,2.50,1.58,31.91,3.00,8.05
    sheep,465,701.25,38909.60,197.26,28.13,465.00,1087.87
    goats,135,240.75,13984.31,118.26,49.12,135.00,472.53

    """
  with_example(() => {
    write_three_strata()
    expect run_command("{inputs} --stratum ' Zavkhan ' --errors --csv totals")
      == warned(stdout, "{no_interview}: Увс")
  })
}

test "a stratum's errors include a household that was met elsewhere, and need no livestock"
    with scenarios {
  stdout = "{errors_header}\nhouseholds,2,4.25,3.15,1.77,41.73,2.00,7.73\n"
  warning = "{too_high}: stratum Zavkhan, "
    + "district Chuluut, district Khangai, district Otgon, district Ider"
  with_example(() => {
    write_file("camps", sound_camps + "Dorj,I2\n")
    write_file("interviews", "household,site\nBat,T1\nBat,T2\nDorj,T2\nTuya,C1\nSaran,O1\n")
    expect run_command("{inputs} --stratum Zavkhan --errors --csv totals")
      == warned(stdout, warning)
  })
}

test "a stratum where nobody camps has totals and variances of 0" with scenarios {
  stdout = """
    household  site  status  chance  weight  chance_decimal  weight_decimal  note

    total       sampled  weighted  variance  standard_error  cv_percent  low_95  high_95
    households        0      0.00      0.00            0.00                0.00     0.00
    sheep             0      0.00      0.00            0.00                0.00     0.00
    goats             0      0.00      0.00            0.00                0.00     0.00

    """
  with_example(() => {
    write_three_strata()
    expect run_command("{inputs} --stratum Увс --errors") == warned(stdout, "{no_interview}: Увс")
  })
}

test "a negative variance is the stratum's, but sites that are kept apart may be anywhere"
    with scenarios {
  with_example(() => {
    write_survey(
      "Arkhangai,1,Tariat,2 Zavkhan,1,Otgon,1",
      "T1,Tariat T2,Tariat T3,Tariat T4,Tariat O1,Otgon O2,Otgon",
      "Bat,T1 Bat,T4 Dorj,T2 Tuya,T1 Saran,O1",
      "household,site,yaks Bat,T1,1 Dorj,T2,1 Tuya,T1,1 Saran,O1,0",
    )
    apart = "{too_high}: district Otgon"
    expect warning_from("{inputs} --errors") == "negative variance: yaks; {apart}"
    expect warning_from("{inputs} --errors --stratum Arkhangai")
      == "negative variance: households, yaks; {apart}"
    expect warning_from("{inputs} --errors --stratum Zavkhan") == apart
  })
}

test "--stratum matches whether its й is typed as one character or two" with scenarios {
  stdout = "total,sampled,weighted\nhouseholds,1,1.00\n"
  with_example(() => {
    write_survey("Алта\u{439},1,Tonkhil,1", "T1,Tonkhil", "Bat,T1", "household,site Bat,T1")
    expect run_command("{inputs} --stratum Алта\u{438}\u{306} --csv totals")
      == CommandResult { stdout }
  })
}

test "a wrong --stratum gives no results" with scenarios {
  with_example(() => {
    write_three_strata()
    for name in ["", " "] {
      expect run_command("{inputs} --stratum '{name}'") == refusal("--stratum: the name is blank")
    }

    for name in ["arkhangai", "Tariat"] {
      expect run_command("{inputs} --stratum {name}")
        == refusal("--stratum: {name} isn't a stratum of the plan")
    }
  })
}
