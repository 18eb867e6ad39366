# Notes

## Open questions
- **Which players and which sound system?** SPEC.md names none, so the keeper speaks a small line
  protocol over TCP. Real equipment needs a bridge to it.
- **Where does the presenter pause and skip?** The keeper takes it to be at the sound system's own
  console, and learns of it by asking the soundtrack.

## Rules that must always hold
1. The soundtrack is never moved to suit a projector.
2. A player stays dark until it's measured within the allowed number of frames.
3. Replies to questions asked before a chapter skip never cause a correction.
4. A small error gets only a slight speed change, toward the soundtrack. A large one is blacked out
   before the player jumps.
5. A slow reply is never mistaken for drift.
6. A projector that crashes comes back by itself, at the right frame.
7. Trouble with one player, or with the log, never holds up the other players.
