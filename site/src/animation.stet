import math

// Waits for the next frame, and returns the seconds since the one at `last`, which it updates. A
// hidden tab gets no frames, so a long gap counts as a short one.
pub fn next_frame(edit last: F64?) -> F64 {
  now = await Window.next_frame()
  seconds = (now - (last else now - 16.0)).clamp(0.0, 100.0) / 1000.0
  last = now
  seconds
}

// Turns a share of the time into a share of the way, starting and stopping gently.
pub fn ease(share: F64) -> F64 { 0.5 - 0.5 * (math.pi * share.clamp(0.0, 1.0)).cos() }
