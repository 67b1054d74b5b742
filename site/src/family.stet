// The seven relatives, and how hard they're pulling.
import shading { mix, modulo, sin, smoothstep }

// Each stands at `x`, and `size` is measured against Grandfather's.
pub table Relative | title: Str    | x: F32 | size: F32 {
  grandfather      | "Grandfather" | 21.0   | 1.0
  grandmother      | "Grandmother" | 30.5   | 0.9
  uncle            | "Uncle"       | 39.5   | 1.06
  aunt             | "Aunt"        | 48.5   | 0.96
  sister           | "Sister"      | 56.5   | 0.76
  brother          | "Brother"     | 63.0   | 0.63
  baby             | "Baby"        | 68.0   | 0.46
}

const seconds_between_tries = 14.0
const seconds_of_a_try = 3.0

// `effort` runs from 0 to 1. Each relative's lean follows that of the one in front, so a heave
// travels down the row.
pub type Family { pub readonly effort: F32 = 0, leans: List<F32> }

pub fn Family.new() -> Family { Family { leans: List.filled(Relative.all.size, 0) } }

pub fn Family.lean(self, relative: Relative) -> F32 { @leans[Int(relative)] }

// While they wait for the turnip to grow, they can't resist a try now and then.
pub type Task = wait | haul | let_go

pub fn Family.step(edit self, time: F32, task: Task) {
  is_trying = modulo(time, seconds_between_tries) > seconds_between_tries - seconds_of_a_try
  @effort = match task {
    :wait => mix(@effort, if is_trying { 1 } else { 0 }, 0.06)
    :haul => mix(@effort, mix(0.6, 1, smoothstep(-0.4, 0.6, sin(time * 1.9))), 0.06)
    :let_go => @effort * 0.8
  }

  var in_front = @effort
  for edit lean in @leans {
    lean = mix(lean, in_front, 0.25)
    in_front = lean
  }
}

test "left to themselves, they rest, have a try, and rest again" {
  var family = Family(), efforts = List<F32>()
  for step in 0..20 * 60 {
    family.step(F32(step) / 60, :wait)
    efforts.push(family.lean(:baby))
  }

  expect efforts[10 * 60] == 0 and efforts[13 * 60] > 0.95 and efforts[17 * 60] < 0.05
}

test "with the mouse to help, they never let go" {
  var family = Family()
  for step in 0..20 * 60 {
    family.step(F32(step) / 60, :haul)
    expect step < 60 or family.effort > 0.55
  }
}
