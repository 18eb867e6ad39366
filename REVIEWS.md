# Reviews

## 2027-01-07, of 47b9134

I ran the built keeper on real sockets, against a pretend dome of my own that judged it by where the
players really were. I found one bug.

### Bug: the dome stays dark for the rest of a clip, if the soundtrack comes back just before its old end

**Input.** Three prompt players with seeks of 80 ms, `--fps 30`, the default limits, no `--delay`, and:

    c0 0:00 0 1799
    c1 2:00 5000 5999

1. The soundtrack plays from 0:54, and all three are lit.
2. At about 0:57 its connection drops, and it can't be reached.
3. A second later, the presenter skips back to 0:05. The players run on, as they should.
4. The keeper hears the soundtrack again about 90 ms before the players would pass frame 1799, which
   is just before their blackout for c0's end. It prints `soundtrack: playing from 6.778s`.

The moment in step 4 matters, to within about 20 ms. To hit it, have the soundtrack accept the
connection and hold its first reply until then. With no such help, it came up in 1 of 32 runs whose
retries were 8 ms apart in phase.

**The right answer.** The players go dark, jump to c0's right frame, and are lit in under a second, as
they are when the soundtrack is heard 20 ms sooner or later. NOTES.md says that a skip in an outage
"is corrected like any other error afterward", and the soundtrack is in c0 with 53 s to go.

**What it did.** Every player got `dark` and `seek 5000`, which is c1's first frame. The keeper printed
`dark, and ready` for each, while its last word on the clips was `clip: in c0`. The whole dome stayed
dark for the remaining 53 s of c0, with no warning.

With a pause at 0:58.1 in place of the skip, 2 of 32 runs did the same: the players waited in the dark
at frame 5000, and didn't show the paused frame.

### For the owner to decide

README.md or NOTES.md allows each of these but the last two, and each could hurt a show.

- **One stalled seek can cost the rest of a clip.** With the clips above, played from 0:00, a player's
  first seek took 25 s and its others 80 ms. It was then sent to wait for c1, and missed c0's last
  35 s. NOTES.md allows that, but also says that one stall costs under 4 s. Should a player whose
  seeks are quick again go back to the clip?
- **A player with a delay can be dark for seconds, where a jump takes 0.6 s.** The presenter paused,
  skipped, and resumed 60 ms later. Players with delays of 0, 100 and 140 ms were lit 0.2, 3.2 and
  4.6 s after the resume. Restarting the keeper with a new delay of 180 ms left that one dark for 4.4 s.
- **A long delay blinks at pauses.** Over seven pauses and resumes, three players had 33 blackouts with
  100 ms at 60 fps, and 20 with 200 ms at 30. With README.md's 60 and 145 ms, they had none.
- **One slow reply ends a clip early.** A single reply of 900 ms, 2 s before the end, blacked out a
  player that was exactly in step 1.15 s early.
- **A clip's end can be passed while lit.** In an outage of 62 s, a player whose clock was 0.2% fast
  showed two frames past its last. After the keeper is stopped, a player runs on past it, lit.
- **Stopping the keeper during a jump leaves the dome dark.** It was stopped 0.3 s after a skip, and
  exited with 0.
- **A player that starts too late is never shown, and nobody's told why.** One that held for 800 ms got
  17 seeks in 20 s. Its only notice was `dark`.
- **A pause can cause a blackout with no `--delay`,** though NOTES.md says that it has none. At 60 fps,
  with seeks of 400 ms and a soundtrack whose replies took 100 ms, a player ran 12 frames on and was
  dark for 0.4 s. That's a large error, so it may be the note that's wrong.
- **`--log` may name the running order.** `--clips show.txt --log show.txt` added 104 rows to show.txt,
  and exited with 0. The clips are still in it, but the rows have to be taken out by hand.

### What else I tried, and found right

- 225 random shows of 85 s, at 24 to 60 fps, with delays, late starters, and clips that touch, share
  frames or last 0.1 s. They had pauses, skips to the edges of clips, slips, crashes, hangs and outages.
  I watched for a wrong showing, a lit gap, a seek to no clip, a late start and a long darkness.
- 1, 120 and 1000 fps with a delay of 200 ms, and both limits at 1 and at 65535.
- A player that floods the keeper, sends an endless line or refuses connections, beside a good one. Two
  keepers on one dome, a restart in a show, and a keeper that was suspended across a skip.
- Odd and huge values of `--delay` and `--fps`. Running orders with a byte-order mark or the largest
  numbers, read through a link or a pipe, or replaced in a show.
- A log that's cut short, emptied, renamed, a link, a pipe, /dev/null, or in a folder that's made late.

## 2027-01-07, of f18d46a

I looked where the review above didn't: at devices that keep to the protocol but behave unlike the
rehearsal's, and at what surrounds the keeper's process. I ran the built keeper on real sockets, against
a pretend dome of my own. I found two bugs, and neither depends on lucky timing. Unless a case says
otherwise, it has `--fps 30`, the default limits, no `--delay` and prompt players with seeks of 80 ms.

### Bug 1: a player that finishes a slow seek before it reads its next line is never shown again

**Input.** One player, with no running order. It carries out each line before it reads the next, as a
simple bridge would. A `seek` takes it 600 ms, so a `where` that comes meanwhile is answered as the seek
ends, with `paused` and the new frame. It answers every other `where` at once, and has no start delay.

1. The soundtrack is paused at 0:00, and the player is lit. The presenter plays.
2. At 0:03 the presenter skips to 10:00.

**The right answer.** It's lit at the right frame within a few seconds. NOTES.md's rule 6 says that a
projector that "is slow to start or seek, comes back by itself". README.md says that "a player takes its
lines in order", and doesn't ask for a reply during a seek. No reply takes the second that gets a player
dropped. A player beside it with the same 600 ms, which answered `seeking` meanwhile, was lit in 1.6 s.

**What it did.** The player stayed dark for the remaining 60 s of the run, and got 54 seeks. It was told
to play too early each time, was measured 8 or 9 frames ahead, and was jumped again. Its notice went back
and forth between `dark` and `dark, and replies are too slow to measure it`, though nine in ten of its
logged replies took under 5 ms.

The same happened after a crash, after a skip within a clip, and when the keeper was started during a
show. Shorter seeks cost seconds. This is how long such a player was dark after a skip:

| Its seek | 80 ms | 150 ms | 300 ms | 500 ms | 600 ms | 900 ms |
|-|-|-|-|-|-|-|
| At 30 fps | 0.6 s | 1.4 s | 4 s | 7.7 s | never lit | never lit |
| At 60 fps | 1.3 s | 2.4 s | 6.7 s | never lit | not tried | not tried |

### Bug 2: after a rewind, the whole dome stays dark for as long as was rewound

**Input.** Three players, with no running order.

1. The soundtrack plays from 5:00, and all three are lit.
2. At 5:04 the presenter holds rewind for 5 s, at four times normal speed. The soundtrack's position runs
   smoothly back to 4:44. It still answers `playing`, and doesn't add to SKIPS, as this is no chapter skip.
3. The presenter lets go, and it plays on normally from 4:44.

**The right answer.** The players are lit at the right frame about a second after step 3. SPEC.md gives a
large error a blackout, a jump and a timed restart, and NOTES.md treats "a move of over 250 ms that wasn't
counted" as a skip. SPEC.md doesn't name rewinding, but the keeper does follow one at 20 times normal
speed, and a fast-forward at 8 times. After each of those, the dome was lit in 0.6 s.

**What it did.** The players went dark, were sent to about frame 9120, and held it until the soundtrack
got back there, 20 s after step 3. The only notice was `dark`. Rewinding 20 s at twice normal speed also
cost 20 s, and rewinding 40 s at 8 times cost 40 s.

**With a running order, the rest of a clip is lost.** Take c0 and c1 from the first review, and rewind in
the same way from 1:04, in the gap, to 0:44. The keeper printed `clip: in c0`, but the players stayed
`dark, and ready` at c1's frame 5000 for all of c0's last 16 s. Stepping back into c0 during a pause,
100 ms at a time, also left the dome dark until the resume.

### For the owner to decide

README.md or NOTES.md allows each of these, and each could hurt a show.

- **A player that's slow to report its picture flashes for the whole show.** One whose `lit` or `dark`
  followed the order by 150 ms, as with a shutter, was shown and dropped 117 times in 45 s.
- **Starting the keeper with the soundtrack out of reach blacks out a running show.** A lit player that
  was in step stayed dark until the soundtrack answered, 10 s later. NOTES.md calls this a blink.
- **A seek that never ends isn't tried again.** A player stayed dark for the remaining 38 s, though a new
  seek would have taken 80 ms. Its only notice was `dark`.
- **Two more kinds of player are never shown.** One doesn't answer during its start delay of 400 ms. The
  other is as in bug 1, but with seeks of 1.2 s, and is dropped at each one.
- **A player that hangs during an outage isn't noticed.** It was still `lit` 17 s later.
- **A lit player on a slow link stays out of step.** With replies of 400 ms, one slipped 10 frames ahead,
  and was still there 26 s later, lit and with no nudge. The operator was told that it can't be measured.
- **One slow reply from the soundtrack ends a clip early for the whole dome.** A reply of 900 ms blacked
  out all three players 0.9 s before the end.
- **A pause in the millisecond in which a frame begins can leave a seam one frame out.** At 733 ms, both
  frame 21 and frame 22 could be right. Every player is sent to 21, but one that then slipped to 22 was
  left there. At 720 ms it was put back.

### What else I tried, and found right

- Standard output as a full pipe, a full socket, a closed pipe and a terminal stopped by Ctrl-S, through
  skips and a crash. A hangup under `nohup`.
- 32 and 200 players through a skip. The 200 took an eighth of a core and 5 MB.
- Replies that end in CRLF, come in two pieces or wait for the next frame. A player on IPv6, one that takes
  one connection at a time and hangs, and one whose start delay varies, which was dark for up to 6.5 s.
- A soundtrack that stalls, that outlasts the film, or that drops its connection as a clip starts.
- One player under two names, and the soundtrack given as a player too. It was sent only questions.
- Shows at the largest frames and positions, and a player that answers with frame 4294967295.
- Running orders that are doubled, in UTF-16 or a folder, and `--check` piped into itself or a full disk.

### A fault in the tests, since mended

test/delays.sh failed in CI after that same pause at 733 ms. The rehearsal judged it by the part of a
millisecond that its soundtrack rounds off, which no keeper could know. It now judges a pause by the
position that it gives. The keeper wasn't changed.
