// Which interviews are flagged, with and without --drawn.
import server/scenarios { run_command, write_file }
import ../main { with_example }
import ./expected { never_drawn, one_flagged, refusal, warned, weights_header }
import ./surveys { inputs, plan, sound_camps, sound_drawn, sound_interviews, write_sound_survey }

test "too many sites or districts flag every interview there" with scenarios {
  stdout = """
    {weights_header}
    Tuya,T3,flagged,,,,,3 sites in Tariat have interviews but the plan draws 2
    Bat,T1,flagged,,,,,3 sites in Tariat have interviews but the plan draws 2
    Bat,T2,flagged,,,,,3 sites in Tariat have interviews but the plan draws 2
    Dorj,T2,flagged,,,,,3 sites in Tariat have interviews but the plan draws 2
    Tuya,C1,counted,1/2,2,0.5000000000,2.000000,
    Saran,O1,flagged,,,,,2 districts in Zavkhan have interviews but the plan draws 1
    Oyun,I1,flagged,,,,,2 districts in Zavkhan have interviews but the plan draws 1

    """
  with_example(() => {
    write_file("camps", sound_camps + "Oyun,I1\n")
    write_file(
      "interviews",
      "household,site,sheep\nTuya,T3,140\nBat,T1,210\nBat,T2,210\nDorj,T2,80\nTuya,C1,150\n"
        + "Saran,O1,300\nOyun,I1,60\n",
    )
    expect run_command("{inputs} --csv weights")
      == warned(stdout, "6 interviews flagged and given no weight")
  })
}

test "given the drawn sites, only the strays are flagged" with scenarios {
  stdout = """
    {weights_header}
    Tuya,T3,flagged,,,,,the site wasn't drawn
    Bat,T1,counted,5/9,9/5,0.5555555556,1.800000,
    Bat,T2,repeat,,,,,counted on line 3
    Dorj,T2,counted,1/3,3,0.3333333333,3.000000,
    Tuya,C1,counted,1/2,2,0.5000000000,2.000000,
    Saran,O1,counted,4/9,9/4,0.4444444444,2.250000,
    Zul,K1,flagged,,,,,the site wasn't drawn
    Bold,X9,flagged,,,,,the site isn't on the list of sites
    Dorj,T4,flagged,,,,,the site isn't one of the household's camps

    """
  warning = "4 interviews flagged and given no weight"
  with_example(() => {
    write_file("camps", sound_camps + "Zul,K1\nBold,X9\n")
    write_file(
      "interviews",
      sound_interviews.replace("goats\n", "goats\nTuya,T3,140,120\n")
        + "Zul,K1,50,20\nBold,X9,95,30\nDorj,T4,80,45\n",
    )
    write_file("drawn", sound_drawn)
    expect run_command("{inputs} --drawn drawn --csv weights") == warned(stdout, warning)
  })
}

test "a site that wasn't drawn is flagged, even where the plan had room for it" with scenarios {
  stdout = """
    {weights_header}
    Bat,T1,counted,5/9,9/5,0.5555555556,1.800000,
    Bat,T2,repeat,,,,,counted on line 2
    Dorj,T2,counted,1/3,3,0.3333333333,3.000000,
    Tuya,C1,counted,1/2,2,0.5000000000,2.000000,
    Saran,O1,flagged,,,,,the site wasn't drawn

    """
  with_example(() => {
    write_sound_survey()
    write_file("drawn", "site\nT1\nT2\nC1\nI2\n")
    expect run_command("{inputs} --drawn drawn --csv weights") == warned(stdout, one_flagged)
  })
}

test "a stratum's drawn districts may fall short only by those that draw no sites" with scenarios {
  stdout = """
    {weights_header}
    Bat,T1,counted,5/9,9/5,0.5555555556,1.800000,
    Bat,T2,repeat,,,,,counted on line 2
    Dorj,T2,counted,1/3,3,0.3333333333,3.000000,
    Saran,O1,counted,4/9,9/4,0.4444444444,2.250000,

    """
  with_example(() => {
    write_sound_survey()
    write_file("drawn", "site\nO1\nT2\nT1\n")
    expect run_command("{inputs} --drawn drawn --csv totals")
      == refusal("drawn:1: 1 district with drawn sites in Arkhangai, but the plan draws 2")

    write_file("plan", plan.replace("Chuluut,1", "Chuluut,0"))
    write_file("camps", sound_camps.replace("Tuya,C1\nTuya,T3\n", ""))
    write_file("interviews", sound_interviews.replace("Tuya,C1,150,120\n", ""))
    expect run_command("{inputs} --drawn drawn --csv weights")
      == warned(stdout, "{never_drawn}: district Chuluut")
  })
}
