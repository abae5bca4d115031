// The input files that the tests of the whole command share.
import server/scenarios { write_file }

pub const plan: [u8] = embed "../../example/plan.csv"
pub const sites: [u8] = embed "../../example/sites.csv"
pub const camps: [u8] = embed "../../example/camps.csv"
pub const interviews: [u8] = embed "../../example/interviews.csv"
pub const inputs = "--plan plan --sites sites --camps camps --interviews interviews"

// The sound survey is the example without Bold and the horses, so nothing in it is amiss.
pub const sound_camps =
  "household,site\nBat,T1\nBat,T2\nDorj,T2\nTuya,C1\nTuya,T3\nSaran,O1\nSaran,K2\n"

pub const sound_interviews = """
  household,site,sheep,goats
  Bat,T1,210,90
  Bat,T2,210,90
  Dorj,T2,80,45
  Tuya,C1,150,120
  Saran,O1,300,60

  """

pub const sound_drawn = "site\nT1\nT2\nC1\nO1\n"

pub fn write_sound_survey() {
  write_file("camps", sound_camps)
  write_file("interviews", sound_interviews)
}

// Leaves Zavkhan out of the plan and the sites, so that it needs no interview.
pub fn write_arkhangai() {
  write_file("plan", plan.cut_bytes("Zavkhan").0)
  write_file("sites", sites.cut_bytes("O1").0)
}

// Writes the four files from their rows, which are separated by spaces. The interviews' first row
// has their headings.
pub fn write_survey(plan_rows: Str, site_rows: Str, camp_rows: Str, interview_rows: Str) {
  for (file, rows) in [
    ("plan", "stratum,districts_drawn,district,sites_drawn {plan_rows}"),
    ("sites", "site,district {site_rows}"),
    ("camps", "household,site {camp_rows}"),
    ("interviews", "{interview_rows}"),
  ] {
    write_file(file, rows.replace(" ", "\n"))
  }
}

// Writes a survey of Arkhangai and Zavkhan, and any more places. Those two draw a pair at each
// stage, so they keep no sites apart.
pub fn write_paired_draws(
  camp_rows: Str,
  interview_rows: Str,
  more_plan: Str = "",
  more_sites: Str = "",
) {
  write_survey(
    "Arkhangai,2,Tariat,2 Arkhangai,2,Chuluut,2 Arkhangai,2,Khangai,2 "
      + "Zavkhan,2,Otgon,2 Zavkhan,2,Ider,2 Zavkhan,2,Tes,2 {more_plan}",
    "T1,Tariat T2,Tariat T3,Tariat T4,Tariat C1,Chuluut C2,Chuluut C3,Chuluut "
      + "K1,Khangai K2,Khangai K3,Khangai O1,Otgon O2,Otgon O3,Otgon O4,Otgon "
      + "I1,Ider I2,Ider I3,Ider E1,Tes E2,Tes {more_sites}",
    camp_rows,
    interview_rows,
  )
}
