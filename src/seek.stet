// A seek that a player has been sent on, whether to jump or to wait for a clip.
import ./correction { Limits }
import ./questions { Answer }
import ./soundtrack
import ./timing { FrameRate }

// A reply is held until the soundtrack has answered a later question. So it may wait for the
// exchange that's under way, and then for the next.
const exchanges_per_reply = 2

// The end of a seek is known from the last reply before it, and the first after.
const replies_per_end = 2

pub data Seek {
  sent: MonotonicTime? = none,  // It's none if the seek isn't being timed.
  last_reply: MonotonicTime? = none,
}

pub fn Seek.after_reply(self, answer: Answer) -> Seek {
  Seek { ..self, last_reply: answer.exchange.answered }
}

// Some players read no line until a seek has finished. The first reply after one then says nothing
// of how long `play` will take to arrive, unless it's quick.
pub fn Seek.may_have_slowed(self, answer: Answer, rate: FrameRate) -> Bool {
  @last_reply is none and answer.exchange.round_trip() > timing.start_of(1, rate)
}

// How long it took from sending the seek, which this reply shows has ended, until another order
// could reach the player.
pub fn Seek.time_needed(self, answer: Answer, limits: Limits, now: MonotonicTime) -> Duration? {
  sent = try @sent
  heard_by = (@last_reply else sent) + answer.exchange.round_trip() + longest_wait(limits)
  min(now, heard_by) + answer.exchange.one_way() - sent
}

// The most of the keeper's own waiting that counts toward a seek. The soundtrack's exchanges count
// only as far as a player could be shown with them so slow, or a slow spell would lengthen the
// first jump after it.
fn longest_wait(limits: Limits) -> Duration {
  widest_range = 2 * limits.allowed_frames  // It may reach that far on both sides.
  slowest_exchange = timing.start_of(widest_range, limits.rate)
  questions.max_gap + soundtrack.interval + replies_per_end * exchanges_per_reply * slowest_exchange
}
