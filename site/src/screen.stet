// What the animations need to know about the screen.

// Whether the player has asked their device for less animation.
pub fn prefers_stillness() -> Bool { Window.matches_media("(prefers-reduced-motion: reduce)") }

// A hidden tab gets no frames. Without this limit, an animation would leap ahead on its return.
const longest_frame_ms = 250.0

pub data FrameTimer { last_frame: F64? = none }

// The seconds by which an animation moves on, in the frame that's painted at `now` milliseconds.
pub fn FrameTimer.advance(edit self, now: F64) -> F64 {
  last = replace(edit @last_frame, now) else now
  min(now - last, longest_frame_ms) / 1000.0
}
