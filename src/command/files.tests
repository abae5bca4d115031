// Reading the input files, and which of their faults is reported.
import server/scenarios { CommandResult, run_command, write_file }
import ../main { with_example }
import ./expected { joined, refusal, sound_totals, warned, weights_header }
import ./surveys {
  inputs, plan, sites, sound_camps, sound_interviews, write_arkhangai, write_sound_survey,
}

test "input that can't be used gives no results" with scenarios {
  with_example(() => {
    expect run_command("--plan plan").exit_code == 2
    expect run_command("{inputs} --plan plan").exit_code == 2
    expect run_command(inputs.replace("--camps camps", "--camps gone"))
      == refusal("gone: no such file or folder")
    write_file("interviews", "household,site,sheep\nBat,T1,10\nDorj,T2,\n")
    expect run_command(inputs) == refusal("interviews:3: sheep is blank")
  })
}

test "a file that can't be split is reported before a column that an earlier one lacks"
    with scenarios {
  with_example(() => {
    write_file("plan", plan.replace("stratum", "province"))
    expect run_command(inputs) == refusal("plan:1: there's no column called stratum")
    write_file("camps", "household,site\nBat,\"T1\n")
    expect run_command(inputs) == refusal("camps:2: a quote isn't closed")
  })
}

test "a wrong cell is reported before a column that a later file lacks" with scenarios {
  with_example(() => {
    write_file("camps", "family,camp\nBat,T1\n")
    expect run_command(inputs) == refusal("camps:1: there's no column called household")
    write_file("sites", sites.replace("T2,", ","))
    expect run_command(inputs) == refusal("sites:3: site is blank")
  })
}

test "a fault in the plan is reported before one in the interviews or in --stratum" with scenarios {
  with_example(() => {
    write_file("plan", plan.replace("Khangai,1", "Khangai,3"))
    write_file("interviews", "household,site,sheep\nBat,T1,210\nBat,T2,210\nDorj,T2,\n")
    expect run_command("{inputs} --stratum Khovd")
      == refusal("plan:4: can't draw 3 sites from the 2 listed in Khangai")
  })
}

test "a name is the same whether its й is stored as one character or two" with scenarios {
  (one, two) = ("Са\u{439}н", "Са\u{438}\u{306}н")
  stdout = """
    {weights_header}
    {one},T1,counted,5/9,9/5,0.5555555556,1.800000,
    {one},T2,repeat,,,,,counted on line 2

    """
  with_example(() => {
    write_arkhangai()
    for file in ["camps", "interviews"] { write_file(file, "household,site\n{one},T1\n{two},T2\n") }
    expect run_command("{inputs} --csv weights") == CommandResult { stdout }
  })
}

test "the drawn sites are read like the other files" with scenarios {
  with_example(() => {
    write_sound_survey()
    expect run_command("{inputs} --drawn drawn") == refusal("drawn: no such file or folder")
    write_file("drawn", "\u{feff}Note; Site\r\n;\r\n\"by the\nwell\"; T1\r\n;T2\r\n;C1\r\n;O1\r\n")
    expect run_command("{inputs} --drawn drawn")
      == warned(run_command(inputs).stdout, "drawn:3: {joined}")
  })
}

test "the drawn sites may have blank rows, and a name with a comma but no quotes" with scenarios {
  quoted = `"Otgon, north"`
  with_example(() => {
    write_file("sites", sites.replace("O1", quoted))
    write_file("camps", sound_camps.replace("O1", quoted))
    write_file("interviews", sound_interviews.replace("O1", quoted))
    write_file("drawn", "\nSite\nT1\nT2\n\nC1\nOtgon, north\n")
    expect run_command("{inputs} --drawn drawn --csv totals")
      == CommandResult { stdout: sound_totals }
  })
}
