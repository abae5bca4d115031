// Which columns are livestock, with and without --livestock.
import server/scenarios { CommandResult, run_command, write_file }
import ../main { with_example }
import ./expected { refusal, warning_from }
import ./surveys { inputs, sound_interviews, write_arkhangai, write_sound_survey }

test "a column called households isn't taken for livestock" with scenarios {
  with_example(() => {
    write_file("interviews", sound_interviews.replace("goats", each("households", " Households")))
    expect run_command("{inputs} --csv totals")
      == refusal("interviews:1: households can't be a kind of livestock")
  })
}

test "--livestock names the kinds, in the order of their totals" with scenarios {
  stdout = "total,sampled,weighted\nhouseholds,4,9.05\ngoats,315,672.00\nsheep,740,1593.00\n"
  with_example(() => {
    write_sound_survey()
    write_file(
      "interviews",
      """
        household,site,date,sheep,households,goats,year
        Bat,T1,2026-07-01,210,1,90,2026
        Bat,T2,2027-01-04,210,2,90,2027
        Dorj,T2,,80,1,45,2026
        Tuya,C1,2026-07-09,150,,120,2026
        Saran,O1,2026-07-12,300,1,60,2026
        """,
    )
    expect run_command("{inputs} --livestock Goats,sheep --csv totals") == CommandResult { stdout }
  })
}

test "a repeat is still compared on the kinds that are named" with scenarios {
  with_example(() => {
    write_arkhangai()
    write_file("camps", "household,site\nBat,T1\nBat,T2\n")
    write_file("interviews", "household,site,sheep,goats\nBat,T1,10,5\nBat,T2,10,6\n")
    expect run_command("{inputs} --livestock sheep").exit_code == 0
    expect warning_from("{inputs} --livestock goats")
      == "1 interview repeated with different livestock"
  })
}

test "a wrong --livestock gives no results" with scenarios {
  with_example(() => {
    expect run_command("{inputs} --livestock=") == refusal("--livestock: a name is blank")
    expect run_command("{inputs} --livestock goats,yaks")
      == refusal("interviews:1: there's no column called yaks")
  })
}
