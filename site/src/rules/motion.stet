// Everything moves in steps of one fixed length, so that no outcome depends on the frame rate.

pub const step_ms = 5
pub const step_seconds = F64(step_ms) / 1000.0

// In millimetres a second, each second. It's gentler than Earth's, so that a fall can be watched.
pub const gravity = 900.0

pub fn mix(from: F64, to: F64, share: F64) -> F64 { from + (to - from) * share }

// Rises smoothly from 0 to 1 as `value` goes from `from` to `to`.
pub fn ease(value: F64, from: F64 = 0.0, to: F64 = 1.0) -> F64 {
  share = ((value - from) / (to - from)).clamp(0.0, 1.0)
  share * share * (3.0 - 2.0 * share)
}

expect mix(10.0, 20.0, 0.25) == 12.5
expect ease(-1.0) == 0.0 and ease(15.0, from: 10.0, to: 20.0) == 0.5 and ease(2.0) == 1.0
