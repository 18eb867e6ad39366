# Reviews

## 2027-01-07, of 47b9134

I ran the built keeper on real sockets, against a pretend dome of my own that judged it by where the
players really were. I found one bug.

### Bug: the dome stays dark for the rest of a clip, if the soundtrack comes back just before its old end

**Input.** Three prompt players with seeks of 80 ms, `--fps 30`, the default limits, no `--delay`, and:

    c0 0:00 0 1799
    c1 2:00 5000 5999

1. The soundtrack plays from 0:54, and all three are lit.
2. At about 0:57 its connection drops, and it can't be reached.
3. A second later, the presenter skips back to 0:05. The players run on, as they should.
4. The keeper hears the soundtrack again about 90 ms before the players would pass frame 1799, which
   is just before their blackout for c0's end. It prints `soundtrack: playing from 6.778s`.

The moment in step 4 matters, to within about 20 ms. To hit it, have the soundtrack accept the
connection and hold its first reply until then. With no such help, it came up in 1 of 32 runs whose
retries were 8 ms apart in phase.

**The right answer.** The players go dark, jump to c0's right frame, and are lit in under a second, as
they are when the soundtrack is heard 20 ms sooner or later. NOTES.md says that a skip in an outage
"is corrected like any other error afterward", and the soundtrack is in c0 with 53 s to go.

**What it did.** Every player got `dark` and `seek 5000`, which is c1's first frame. The keeper printed
`dark, and ready` for each, while its last word on the clips was `clip: in c0`. The whole dome stayed
dark for the remaining 53 s of c0, with no warning.

With a pause at 0:58.1 in place of the skip, 2 of 32 runs did the same: the players waited in the dark
at frame 5000, and didn't show the paused frame.

### For the owner to decide

README.md or NOTES.md allows each of these but the last two, and each could hurt a show.

- **One stalled seek can cost the rest of a clip.** With the clips above, played from 0:00, a player's
  first seek took 25 s and its others 80 ms. It was then sent to wait for c1, and missed c0's last
  35 s. NOTES.md allows that, but also says that one stall costs under 4 s. Should a player whose
  seeks are quick again go back to the clip?
- **A player with a delay can be dark for seconds, where a jump takes 0.6 s.** The presenter paused,
  skipped, and resumed 60 ms later. Players with delays of 0, 100 and 140 ms were lit 0.2, 3.2 and
  4.6 s after the resume. Restarting the keeper with a new delay of 180 ms left that one dark for 4.4 s.
- **A long delay blinks at pauses.** Over seven pauses and resumes, three players had 33 blackouts with
  100 ms at 60 fps, and 20 with 200 ms at 30. With README.md's 60 and 145 ms, they had none.
- **One slow reply ends a clip early.** A single reply of 900 ms, 2 s before the end, blacked out a
  player that was exactly in step 1.15 s early.
- **A clip's end can be passed while lit.** In an outage of 62 s, a player whose clock was 0.2% fast
  showed two frames past its last. After the keeper is stopped, a player runs on past it, lit.
- **Stopping the keeper during a jump leaves the dome dark.** It was stopped 0.3 s after a skip, and
  exited with 0.
- **A player that starts too late is never shown, and nobody's told why.** One that held for 800 ms got
  17 seeks in 20 s. Its only notice was `dark`.
- **A pause can cause a blackout with no `--delay`,** though NOTES.md says that it has none. At 60 fps,
  with seeks of 400 ms and a soundtrack whose replies took 100 ms, a player ran 12 frames on and was
  dark for 0.4 s. That's a large error, so it may be the note that's wrong.
- **`--log` may name the running order.** `--clips show.txt --log show.txt` added 104 rows to show.txt,
  and exited with 0. The clips are still in it, but the rows have to be taken out by hand.

### What else I tried, and found right

- 225 random shows of 85 s, at 24 to 60 fps, with delays, late starters, and clips that touch, share
  frames or last 0.1 s. They had pauses, skips to the edges of clips, slips, crashes, hangs and outages.
  I watched for a wrong showing, a lit gap, a seek to no clip, a late start and a long darkness.
- 1, 120 and 1000 fps with a delay of 200 ms, and both limits at 1 and at 65535.
- A player that floods the keeper, sends an endless line or refuses connections, beside a good one. Two
  keepers on one dome, a restart in a show, and a keeper that was suspended across a skip.
- Odd and huge values of `--delay` and `--fps`. Running orders with a byte-order mark or the largest
  numbers, read through a link or a pipe, or replaced in a show.
- A log that's cut short, emptied, renamed, a link, a pipe, /dev/null, or in a folder that's made late.
