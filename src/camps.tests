import ./chance { inclusion_chance }
import ./helpers { camps_of, frame_of }

fn three_districts() -> Frame {
  frame_of("N,1,A,1 N,1,B,1 S,1,C,1", "a1,A a2,A a3,A b1,B b2,B c1,C c2,C")
}

fn chance_of_bat(rows: Str) -> Text {
  inclusion_chance(camps_of(rows).by_stratum("bat", three_districts())).exact_text()
}

test chance_of_bat {
  "bat,a1"               => "1/6"
  "bat,a1 bat,a1"        => "1/6"
  "bat,a1 dorj,a2"       => "1/6"
  "bat,a1 bat,abroad"    => "1/6"
  "bat,a1 bat,a2"        => "1/3"
  "bat,a1 bat,b1 bat,a2" => "7/12"
  "bat,a1 bat,c1 bat,b1" => "17/24"
  "dorj,a1"              => "0"
}

test "a household has only its own camps, listed or not" {
  camps = camps_of("bat,a1 bat,abroad dorj,a2")
  expect camps.has("bat", "a1") and not camps.has("bat", "a2") and not camps.has("tuya", "a1")
  expect camps.unlisted("bat", three_districts()) == ["abroad"]
  expect camps.unlisted("dorj", three_districts()).is_empty()
}
