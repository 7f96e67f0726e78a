import ./helpers { core_with }

const low_flip = "core=0,op=add,flip=0"
const high_flip = "core=0,op=add,flip=3"

// Each core has the one fault given, or none for "".
fn answers(suspect: Str, witnesses: [Str]) -> (u64, u64)? {
  panel = Panel { suspect: core_of(suspect), witnesses: witnesses.map(fault => core_of(fault)) }
  test = try panel.try_test([Operation { op: :add, a: 2, b: 2 }])
  (test.suspect_answer, test.agreed_answer)
}

fn core_of(fault: Str) -> Core {
  if fault == "" { Core.healthy() } else { core_with([fault]) }
}

test "a test only fails if the suspect is outvoted" {
  expect answers(low_flip, ["", ""]) == (5, 4)
  expect answers(low_flip, ["", high_flip, ""]) == (5, 4)
  expect answers("", ["", ""]) is none
  expect answers(low_flip, ["", high_flip]) is none
  expect answers(low_flip, ["", "", low_flip]) is none
}
