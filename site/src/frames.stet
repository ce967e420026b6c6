// Waits for the next frame, and gives the seconds since the last. A hidden tab gets no frames, so a
// long gap counts as a short one.
pub fn next(edit last_frame: F64) -> F64 {
  now = await Window.next_frame()
  min(now - replace(edit last_frame, now), 100.0) / 1000.0
}
