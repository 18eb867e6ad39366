// The generated inputs that the tests of several subjects take.

pub table Film | rate: F64 {
  cinema       | 23.976
  pal          | 25.0
  ntsc         | 29.97
  smooth       | 60.0
}

pub type StartMs = Int where 0 <= it <= 500
pub type DelayMs = Int where 0 <= it <= 200
pub type LagMs = Int where 0 <= it <= 950
