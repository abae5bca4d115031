import ./chance { Draw }
import ./helpers { frame_of }

test "a site's draws have the sizes of its district and its stratum" {
  frame = frame_of("N,1,A,2 S,1,C,1 N,1,B,0", "a1,A c1,C a2,A a3,A")
  district = frame.district_of("a2") else panic("a2 is listed")
  expect district == District {
    name: "A",
    sites: Draw { size: 3, drawn: 2 },
    stratum: Stratum { name: "N", districts: Draw { size: 2, drawn: 1 } },
  }

  expect frame.district_of("A2") is none
}

fn problem_with(plan: Str, sites: Str) -> Text {
  _ = frame_of(plan, sites) catch e { return "{e.file}:{e.line}: {e.problem}" }
  "nothing"
}

test problem_with {
  "N,1,A,1", "a,A"         => "nothing"
  "N,2,A,1", "a,A"         => "plan:2: can't draw 2 districts from the 1 in N"
  "N,1,A,2", "a,A"         => "plan:2: can't draw 2 sites from the 1 listed in A"
  "N,1,A,1", ""            => "plan:2: can't draw 1 site from the 0 listed in A"
  "N,1,A,1 S,1,A,1", "a,A" => "plan:3: district A is already on line 2"
  "N,1,A,1 N,2,B,0", "a,A" => "plan:3: districts_drawn for N differs from line 2"
  "N,1,A,1", "a,A a,A"     => "sites:3: site a is listed twice"
  "N,1,A,1", "a,A b,B"     => "sites:3: district B isn't in the plan"
}
