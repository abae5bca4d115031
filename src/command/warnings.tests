// The warnings about the files and the survey, in the order that they're given.
import server/scenarios { CommandResult, run_command, write_file }
import ../main { with_example }
import ./expected {
  errors_header, joined, never_drawn, no_interview, one_flagged, row_each, sound_totals, too_high,
  warned, warning_from, weights_header,
}
import ./surveys {
  camps, inputs, interviews, plan, sites, sound_camps, sound_drawn, sound_interviews,
  write_arkhangai, write_sound_survey, write_survey,
}

test "a survey that gets every warning has them in order" with scenarios {
  stdout = "{errors_header}\nhouseholds,3,4.58,-0.36,,,,\nyaks,9,12.92,-0.00,,,,\n"
  warnings: List<Text> = [
    "camps:2: {joined}",
    "{row_each}: Dorj",
    one_flagged,
    "1 interview with a camp that isn't on the list of sites",
    "1 interview repeated with different livestock",
    "1 household with camps but no interview: Saran",
    "names differ only in case: sites O1 and o1",
    "{no_interview}: Zavkhan",
    "{never_drawn}: stratum Uvs",
    "negative variance: households, yaks",
    "{too_high}: district Otgon",
  ]
  with_example(() => {
    write_survey(
      "Arkhangai,1,Tariat,2 Zavkhan,1,Otgon,1 Uvs,0,Sagil,1",
      "T1,Tariat T2,Tariat T3,Tariat T4,Tariat T5,Tariat T6,Tariat O1,Otgon o1,Otgon S1,Sagil",
      "",
      "household,site,yaks Bold,T1,2 Bat,T1,1 Dorj,T2,3 Tuya,T1,5 Bat,T1,4",
    )
    write_file(
      "camps",
      "household,site,note\nBat,T1,\"by the\nwell\"\nBat,T3,\nDorj,T2,T6\nDorj,T4,\n"
        + "Tuya,T1,\nTuya,T5,\nTuya,T6,\nTuya,X9,\nSaran,O1,\n",
    )
    expect run_command("{inputs} --errors --csv totals") == warned(stdout, warnings.join("; "))
  })
}

test "two ditto marks can't hide a camp unnoticed" with scenarios {
  with_example(() => {
    write_arkhangai()
    write_file("camps", "household,site,season\nDorj,T2,winter\nBat,T1,\"\nBat,T2,\"\n")
    write_file("interviews", "household,site\nDorj,T2\nBat,T1\n")
    expect warning_from(inputs) == "camps:3: {joined}"
  })
}

test "joined lines are pointed out in any of the files" with scenarios {
  (name, contents) =
    each(("plan", plan), ("sites", sites), ("camps", camps), ("interviews", interviews))
  (first_heading, some(rest)) = contents.cut(',') else panic("a file has several columns")
  with_example(() => {
    write_file(name, concat(["\"", first_heading, "\n\",", rest]))
    expect warning_from(inputs).contains("{name}:1: {joined}")
  })
}

test "a harmless note doesn't hide later ditto marks" with scenarios {
  stdout = "total,sampled,weighted\nhouseholds,4,12.80\nsheep,740,2718.00\ngoats,315,897.00\n"
  with_example(() => {
    write_sound_survey()
    write_file(
      "camps",
      "household,site,note\nBat,T1,\"two\nlines\"\nBat,T2,\nDorj,T2,\nTuya,C1,\nTuya,T3,\n"
        + "Saran,O1,\"\nSaran,K2,\"\n",
    )
    expect run_command("{inputs} --csv totals") == warned(stdout, "camps:2: {joined}, also at 8")
  })
}

test "camps in other columns, headed or not, add nothing but a warning" with scenarios {
  stdout = "total,sampled,weighted\nhouseholds,4,16.50\nsheep,740,3345.00\ngoats,315,1305.00\n"
  with_example(() => {
    write_file(
      "camps",
      "household,site,site_2,\nBat,T1,T2,\nDorj,T2,T2,X9\nTuya,C1,,T3\nSaran,O1,K2,\n",
    )
    write_file("interviews", sound_interviews.replace("Bat,T2,210,90\n", ""))
    expect run_command("{inputs} --csv totals") == warned(stdout, "{row_each}: Bat, Tuya, Saran")
  })
}

test "another column may repeat a camp that has its own row" with scenarios {
  with_example(() => {
    write_sound_survey()
    write_file(
      "camps",
      "household,site,winter_camp\nBat,T1,T2\nBat,T2,T2\nDorj,T2,unknown\n"
        + "Tuya,C1,\nTuya,T3,C1\nSaran,O1,K2\nSaran,K2,K2\n",
    )
    expect run_command("{inputs} --stratum Arkhangai --csv totals")
      == CommandResult { stdout: sound_totals }
  })
}

test "only the first ten households that lose a camp are named" with scenarios {
  (count, ending) = each((10, ""), (11, ", ..."))
  rows = List.filled_by(count, at => "{at},T1,T2\n{at},T1,T3\n").join("")
  with_example(() => {
    // A household that's named after a site loses no camp by that.
    write_file("camps", "household,site,site_2\nT4,T1,\n{rows}")
    expect warning_from(inputs).starts_with("{row_each}: 0, 1, 2, 3, 4, 5, 6, 7, 8, 9{ending}; ")
  })
}

test "an unlisted camp, and herds that differ, are pointed out" with scenarios {
  stdout = """
    {weights_header}
    Bat,T1,counted,5/9,9/5,0.5555555556,1.800000,unlisted camps add no chance: t3; T9
    Bat,T2,repeat,,,,,counted on line 2 with different livestock

    """
  warning = "1 interview with a camp that isn't on the list of sites; "
    + "1 interview repeated with different livestock"
  with_example(() => {
    write_arkhangai()
    write_file("camps", "household,site\nBat,T1\nBat,t3\nBat,T2\nBat,T9\n")
    write_file("interviews", "household,site,sheep\nBat,T1,10\nBat,T2,11\n")
    expect run_command("{inputs} --csv weights") == warned(stdout, warning)
  })
}

test "each warning about an interview has a note, and they're summed up as they first occur"
    with scenarios {
  stdout = """
    {weights_header}
    Bat,T1,counted,5/9,9/5,0.5555555556,1.800000,
    Bat,T2,repeat,,,,,counted on line 2 with different livestock
    Dorj,T2,counted,1/3,3,0.3333333333,3.000000,unlisted camps add no chance: X9; X8
    Tuya,C1,counted,1/2,2,0.5000000000,2.000000,
    Saran,O1,counted,4/9,9/4,0.4444444444,2.250000,
    Oyun,I1,flagged,,,,,the plan draws no sites in Ider
    Zul,S1,flagged,,,,,the plan draws no districts in Uvs

    """
  warning = "1 interview repeated with different livestock; "
    + "1 interview with a camp that isn't on the list of sites; "
    + "2 interviews flagged and given no weight; {never_drawn}: stratum Uvs, district Ider"
  with_example(() => {
    write_file("plan", concat([plan.replace("Ider,1", "Ider,0"), "Uvs,0,Sagil,1\n"]))
    write_file("sites", concat([sites, "S1,Sagil\n"]))
    write_file("camps", sound_camps + "Dorj,X9\nDorj,X8\nOyun,I1\nZul,S1\n")
    write_file(
      "interviews",
      "household,site,sheep\nBat,T1,210\nBat,T2,200\nDorj,T2,80\nTuya,C1,150\nSaran,O1,300\n"
        + "Oyun,I1,60\nZul,S1,5\n",
    )
    expect run_command("{inputs} --csv weights") == warned(stdout, warning)
  })
}

test "a camp under a misspelled household is pointed out" with scenarios {
  with_example(() => {
    write_arkhangai()
    write_file("camps", "household,site\nBat,T1\nBatt,T2\n")
    write_file("interviews", "household,site\nBat,T1\n")
    expect warning_from(inputs) == "1 household with camps but no interview: Batt"
  })
}

test "households with no interview add nothing to the totals" with scenarios {
  stdout = "total,sampled,weighted\nhouseholds,4,9.05\nsheep,740,1593.00\n"
  warning =
    "11 households with camps but no interview: H1, H2, H3, H4, H5, H6, H7, H8, H9, H10, ..."
  with_example(() => {
    write_sound_survey()
    write_file("camps", sound_camps + List.filled_by(11, at => "H{at + 1},T1\n").join(""))
    expect run_command("{inputs} --livestock sheep --csv totals") == warned(stdout, warning)
  })
}

test "only the first ten households with no interview are named" with scenarios {
  (count, ending) = each((10, ""), (11, ", ..."))
  with_example(() => {
    write_file("camps", "household,site\n" + List.filled_by(count, at => "{at},T1\n").join(""))
    write_file("interviews", "household,site\n")
    expect warning_from(inputs)
      == "{count} households with camps but no interview: "
        + "0, 1, 2, 3, 4, 5, 6, 7, 8, 9{ending}; {no_interview}: Arkhangai, Zavkhan"
  })
}

test "a household that's typed in two cases counts twice, with a warning" with scenarios {
  (upper, lower) = each(("Bat", "bat"), ("Бат", "бат"))
  stdout = "total,sampled,weighted\nhouseholds,5,13.25\nsheep,950,2475.00\ngoats,405,1050.00\n"
  warning = "names differ only in case: households {upper} and {lower}"
  with_example(() => {
    for (file, text) in [("camps", sound_camps), ("interviews", sound_interviews)] {
      write_file(file, text.replace("Bat,T1", "{upper},T1").replace("Bat,T2", "{lower},T2"))
    }

    expect run_command("{inputs} --csv totals") == warned(stdout, warning)
  })
}

test "a stratum that's typed in two cases is two strata, with a warning" with scenarios {
  stdout = "total,sampled,weighted\nhouseholds,4,8.60\nsheep,740,1458.00\ngoats,315,645.00\n"
  warning = "names differ only in case: strata Zavkhan and zavkhan; " + "{no_interview}: zavkhan"
  with_example(() => {
    write_sound_survey()
    write_file("plan", plan.replace("Zavkhan,1,Ider", "zavkhan,1,Ider"))
    expect run_command("{inputs} --csv totals") == warned(stdout, warning)
  })
}

test "only the first ten names in two cases are given, whatever their kinds" with scenarios {
  (count, ending) = each((9, "strata Zavkhan and zavkhan"), (10, "households h9 and H9, ..."))
  rows = "household,site\n" + List.filled_by(count, at => "h{at},T1\nH{at},T1\n").join("")
  first_nine = List.filled_by(9, at => "households h{at} and H{at}").join(", ")
  with_example(() => {
    for file in ["camps", "interviews"] { write_file(file, rows) }
    write_file("plan", plan.replace("Zavkhan,1,Ider", "zavkhan,1,Ider"))
    expect warning_from(inputs)
      == "names differ only in case: {first_nine}, {ending}; " + "{no_interview}: Zavkhan, zavkhan"
  })
}

test "a stratum with no interview gets a warning, whatever the options" with scenarios {
  stdout = "total,sampled,weighted\nhouseholds,3,6.80\nsheep,440,918.00\ngoats,255,537.00\n"
  with_example(() => {
    write_file("camps", sound_camps.replace("Saran,O1\nSaran,K2\n", ""))
    write_file("interviews", sound_interviews.replace("Saran,O1,300,60\n", ""))
    write_file("drawn", sound_drawn)
    for options in ["", "--drawn drawn", "--stratum Arkhangai"] {
      expect run_command("{inputs} --csv totals {options}")
        == warned(stdout, "{no_interview}: Zavkhan")
    }
  })
}

test "only the first ten strata with no interview are named" with scenarios {
  (count, ending) = each((10, ""), (11, ", ..."))
  plan_rows = List.filled_by(count, at => "{at},1,d{at},1").join(" ")
  site_rows = List.filled_by(count, at => "s{at},d{at}").join(" ")
  with_example(() => {
    write_survey(plan_rows, site_rows, "", "household,site")
    expect warning_from(inputs) == "{no_interview}: 0, 1, 2, 3, 4, 5, 6, 7, 8, 9{ending}"
  })
}

test "places that the plan never draws get a warning, whichever stratum is chosen" with scenarios {
  stdout = "total,sampled,weighted\nhouseholds,1,3.00\nsheep,80,240.00\ngoats,45,135.00\n"
  warning = "{never_drawn}: stratum Uvs, district Ider"
  with_example(() => {
    write_sound_survey()
    write_file("plan", concat([plan.replace("Ider,1", "Ider,0"), "Uvs,0,Sagil,2\n"]))
    write_file("sites", concat([sites, "S1,Sagil\nS2,Sagil\n"]))
    write_file("camps", sound_camps + "Dorj,S1\n")
    expect run_command("{inputs} --stratum Uvs --csv totals") == warned(stdout, warning)
    expect run_command("{inputs} --stratum Arkhangai --csv totals") == warned(sound_totals, warning)
  })
}

test "the first ten places that are never drawn are named, strata first" with scenarios {
  (count, ending) = each((9, ""), (10, ", ..."))
  plan_rows = List.filled_by(count, at => "M,1,{at},0 ").join("") + "Z,0,z,1"
  site_rows = List.filled_by(count, at => "s{at},{at} ").join("") + "z1,z"
  first_nine = List.filled_by(9, at => "district {at}").join(", ")
  with_example(() => {
    write_survey(plan_rows, site_rows, "", "household,site")
    expect warning_from(inputs) == "{never_drawn}: stratum Z, {first_nine}{ending}"
  })
}
