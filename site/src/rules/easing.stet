// Goes smoothly from 0 to 1 as `time` goes from `start` to `end`.
pub fn eased(time: F64, start: F64, end: F64) -> F64 {
  share = ((time - start) / (end - start)).clamp(0.0, 1.0)
  share * share * (3.0 - 2.0 * share)
}

expect [0.0, 1.0, 2.0, 3.0, 9.0].map(time => eased(time, 1, 3)) == [0.0, 0.0, 0.5, 1.0, 1.0]
