// These tests run the real main on a simulated machine, with the files in example/. So do those in
// command/, which has a file for each subject.
import server/scenarios { CommandResult, run_command, start_command, write_file }
import ./command/expected { one_flagged, warned, weights_header }
import ./command/surveys { camps, inputs, interviews, plan, sites, write_arkhangai }

pub fn with_example(scene: fn()) {
  scenarios.run(
    main,
    autostart: false,
    files: [("plan", plan), ("sites", sites), ("camps", camps), ("interviews", interviews)],
    scene,
  )
}

test "the example's weights, as CSV" with scenarios {
  stdout = """
    {weights_header}
    Bat,T1,counted,5/9,9/5,0.5555555556,1.800000,
    Bat,T2,repeat,,,,,counted on line 2
    Dorj,T2,counted,1/3,3,0.3333333333,3.000000,
    Tuya,C1,counted,1/2,2,0.5000000000,2.000000,
    Saran,O1,counted,4/9,9/4,0.4444444444,2.250000,
    Bold,X9,flagged,,,,,the site isn't on the list of sites

    """
  with_example(() => {
    expect run_command("{inputs} --csv weights") == warned(stdout, one_flagged)
  })
}

test "the example's totals, as CSV" with scenarios {
  stdout = """
    total,sampled,weighted
    households,4,9.05
    sheep,740,1593.00
    goats,315,672.00
    horses,45,94.60

    """
  with_example(() => {
    expect run_command("{inputs} --csv totals") == warned(stdout, one_flagged)
  })
}

test "a survey with nothing amiss prints both tables, and exits with 0" with scenarios {
  stdout = """
    household  site  status   chance  weight  chance_decimal  weight_decimal  note
    Bat        T2    counted  5/9     9/5       0.5555555556        1.800000
    Bat        T1    repeat                                                   counted on line 2

    total       sampled  weighted
    households        1      1.80
    ямаа             10     18.00

    """
  with_example(() => {
    write_arkhangai()
    write_file("camps", "household,site\nBat,T1\nBat,T2\n")
    write_file("interviews", "household,site,Ямаа\nBat,T2,10\nBat,T1,10\n")
    expect run_command(inputs) == CommandResult { stdout }
  })
}

test "CSV output has each name just as it was given" with scenarios {
  name = `"=Бат, ""Том"""`
  stdout = "{weights_header}\n{name},T2,counted,1/3,3,0.3333333333,3.000000,\n"
  with_example(() => {
    write_arkhangai()
    write_file("camps", "season,site,household\nwinter,T2,{name}\n")
    write_file("interviews", "household,site\n{name},T2\n")
    expect run_command("{inputs} --csv weights") == CommandResult { stdout }
  })
}

test "output that's lost is reported" with scenarios {
  with_example(() => {
    process = start_command(inputs)
    process.close_output()
    expect process.wait_for_exit(1m) == 3
  })
}
