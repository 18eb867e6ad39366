# Notes

## Open questions
None.

## Rules that must always hold
1. The soundtrack is never moved to suit a projector.
2. A player stays dark until it's measured within the allowed frames of its own right frame, and,
   after a jump in a playing show, until it's been seen to move. While the soundtrack plays, the
   right frame is its clip's frame for its `--delay` later, with no rounding of the delay. In a
   pause it's the soundtrack's own frame.
3. A reply to a question that was asked before a chapter skip never causes a correction, and nothing
   is learned about the player from it.
4. A lit player's small error gets only a slight speed change, toward the right frame. A large one
   is blacked out before the player jumps.
5. A slow reply is never mistaken for drift.
6. The picture comes back by itself, at the right frame, for a projector that crashes or is slow to
   start or seek. Once the soundtrack has been heard playing normally in a clip for 2 s, whatever it
   did before, an untroubled, prompt player is lit until that clip's blackout. A prompt player
   starts and replies promptly, and seeks in 80 ms. The 2 s is for 24 to 60 frames a second.
7. No player is held up, at a clip's start, at its blackout or anywhere else, by trouble with the
   log or by another player that's in trouble or isn't ready. One player's `--delay` changes nothing
   for another.
8. No player is shown during a gap, or told to seek to a frame that's in no clip.
9. A lit player is blacked out before either it or the soundtrack passes its clip's last frame, as
   far as the measurements tell, even if the soundtrack is out of reach by then.

## Other rules

### Showing and nudging
- A playing player is shown with one frame to spare, so within 1 when 2 are allowed, since frame
  numbers are rounded down. So at least 1 has to be allowed.
- A lit player is corrected only for the part of its drift that no slow reply could explain, by 1% of
  speed for each frame. A dark one is steered by the middle of its range. A nudge is sent again with
  each measurement, in case the player missed it.
- A dark player jumps for a small error of at least two frames, if that should be quicker than a
  nudge. It's only nudged if its last jump missed by its own doing, or its start couldn't be timed.
- A player whose range is too wide to fit in the allowed frames stays lit or dark as it was, and the
  operator is told. For a lit one, that's at the first such measurement that's 2 s into an unbroken
  run of them, and again at the next that's narrow enough, as any is during a pause.

### Jumps and starts
- A jump allows for the player's start delay, and for one and a half times as long as its last seek
  took. It lands at least half a second ahead. A player that arrives late or at the wrong frame
  jumps again.
- A seek gets more than 2.5 s only if the last two both called for it, or the only one so far did.
  A player that then has over 2.5 s to wait, and would be back sooner by jumping again, does so,
  once for each jump. So one stall costs under 4 s, but a run of stalls can cost more. A first seek
  of under 2 s can pass for an ordinary one, and learning a start delay then comes on top of its
  wait, which can take the total a little over 4 s.
- A seek's time takes in waiting for the soundtrack only as far as a player could be shown with
  replies that slow. So under a slower one, dark players may keep jumping until it recovers.
- If the first reply after a jump or a seek to wait takes over a frame and isn't `seeking`, it may
  have waited for the seek. It's logged, and the player is asked again at once.
- A start delay is timed at each jump, unless replies are too slow, and is learned afresh on each
  connection. From `play` until it moves, the player is asked about every 20 ms. If the delay has
  changed and made it miss, it jumps once more, and is nudged if it then misses by a little.
- A late starter that was lit with no jump, as when the keeper starts during a show, needs two jumps
  at its first skip. With seeks of 80 ms, that's just within 2 s.
- A player has 600 ms and a frame to move after a restart or a resume, and jumps if it doesn't. So
  does one that stops during the show, or plays during a pause. A resume can't be foreseen, so there
  the drift from a late start is nudged or blacked out like any other.
- A dark player has to be seen to move after a resume too. That takes a whole frame, even below about
  5 frames a second, where it's over 250 ms. One that the keeper hasn't told to play is taken at its
  word when it answers `playing`.

### The presenter
- A pause or a skip counts from when the keeper hears of it. It asks the soundtrack every 20 ms, so
  that takes about 20 ms, or two of the soundtrack's round trips if it's slow. Until then it acts on
  earlier replies, and may even show a player.
- At a pause in a clip, each player steps to the soundtrack's frame. One that has run on by more than
  `--jump-frames` may be blacked out. If the show resumes before that seek has finished, the player
  starts late, which may be a large error.
- A skip blacks out every player at once, and so does a move of over 250 ms that wasn't counted as
  one. A smoother move, such as a rewind, isn't announced, and is corrected like any other error.
  Prompt players may be dark during it, and within 2 s of its end are as after a skip to that place,
  or are still lit with a small error.

### Connections, stopping and the log
- A device that takes over a second, or sends a line that makes no sense, is dropped and tried again
  every 250 ms. So is a player that's lit or dark against its orders. A player's second starts again
  at each pause, resume, skip, timed restart or clip's end, and stops while the soundtrack is out of
  reach.
- A player is told to go dark and end any nudge as it's dropped, and again when it connects, so
  starting the keeper during a show blinks the dome. The dropped connection stays open until the
  player answers on a new one, so that it gets the orders however late it reads them.
- A player that takes over a second to give its first answer is still told to go dark, if that
  answer says that it's lit. A device that never answers as a player gets no orders.
- While the soundtrack is out of reach, players run on at normal speed, lit or dark as they were,
  until a lit one's clip ends. A skip or a pause in that time isn't announced, and is corrected like
  any other error afterward. The time that was set for a clip's blackout still stands.
- Stopping the keeper ends any nudge, and leaves the players as they are. It waits up to a second
  for a slow player to take that order.
- The log is added to once a second, and a write that's stuck is waited for. If it can't be written,
  or 16 MB is waiting, the show goes on and the missing rows are counted. So are those that are
  still unwritten 5 s after a stop.

### Clips
- A waiting player is `dark, and ready` until it's told to play, and then `dark` until it's lit. It
  isn't sent to its frame again unless it moves. One that lands on a wrong frame is sent once more,
  and is left alone if it lands there again. It then jumps when the clip starts, as does one that's
  too late to start early by its `--delay`.
- A waiting player gets a trial run to time its start, once for each wait, until one has been timed
  on that connection. That needs a quick reply, and time to come back: about 1.6 s, or more for slow
  seeks or a `--delay`. None is made once all are over. After one, a start is redone only for a miss
  that no slow reply could explain.
- A pause in a gap, any skip, or losing the soundtrack calls off a start that was due.
- The blackout at a clip's end is about 50 ms and a round trip before the earliest that the player or
  its right frame could pass the last frame. A pause before the end brings the picture back, unless
  the soundtrack's rounding to a millisecond leaves it in doubt whether the clip is over.
- A lit player that's measured past the last frame goes dark, even in a pause and for a small error.
- A jump that would land past a clip's end isn't made, and the player waits for the next clip. If
  that's only because of a first seek that may have stalled, it tries a short jump first. So an
  otherwise prompt player is lit within 4 s of a stall that leaves 5 s of the clip.
- A player that has left a clip goes back into it only after a skip, in a pause, or if a jump would
  land with a second of it left.
- A row's drift is against the clip that the soundtrack itself is in, even for a player that's
  already waiting for the next. With a `--delay`, the right frame is counted on past the last.

### The command line and the running order
- The same address can't be given twice. Two names for one device aren't noticed.
- The numbers in `--delay` may have leading zeros. A player can't be given two, even if they agree.
- A comment may be indented and in any encoding, but can't follow a clip on its line. Names that
  differ only in case are different. A point after the seconds needs a digit.
