# Dome Playback Keeper

A planetarium's picture is made by several video players, each of which covers a part of the dome.
This command keeps them all in step with the soundtrack, so that the audience sees one picture. It
follows the presenter's pauses, chapter skips and rewinds, and brings a crashed projector back at the
right frame.

A player that's a little off is *nudged*, by a change in speed of up to 3%. One that's far off is
blacked out and *jumps*: it's sent ahead, restarted on time, and shown once it's measured to be right.
The soundtrack is never moved.

## Try a show

`rehearsal` is a pretend dome, with a soundtrack at port 7000 and three players after it. Run these
lines from the top of the project. They play two clips for 25 seconds, and crash a projector.

```sh
stet build -o tmp/dome-keeper
stet build src/rehearsal -o tmp/rehearsal
printf 'trailer 0:05 0 149\nmain 0:15 1000 45999\n' > tmp/show.txt

(sleep 18; echo 'crash 2'; sleep 8) | tmp/rehearsal &
tmp/dome-keeper --soundtrack 127.0.0.1:7000 --fps 30 --clips tmp/show.txt \
  --player 127.0.0.1:7001 --player 127.0.0.1:7002 --player 127.0.0.1:7003 &
sleep 25; kill $!
```

The keeper prints a line for each change, such as `clip: waiting for trailer`, `player 1: dark, and
ready`, `clip: in trailer` and `player 1: lit`. Players are numbered in the order given.

To be the presenter yourself, run `tmp/rehearsal` in a terminal of its own, and type `pause`, `play`,
`skip 10m`, `slip 1 20`, `crash 2`, `hang 3 5s` or `lag 1 40ms`. Type `look` to see where the players
really are. It knows of no clips or projectors' delays, so it counts those as frames ahead.

## Run a real show

Give the keeper your own devices' addresses, and stop it with Ctrl-C. The devices have to speak
[the protocol](#the-protocol) below.

| Option | Default | Meaning |
|-|-|-|
| `--soundtrack HOST:PORT` | | The sound system |
| `--player HOST:PORT` | | A player. Give it once for each |
| `--fps RATE` | | The film's frames a second, such as 30 or 29.97 |
| `--allowed-frames N` | 2 | A dark player is shown only when it's measured within N frames |
| `--jump-frames N` | 6 | A lit player is nudged for an error of up to N frames, and jumps for more |
| `--delay PLAYER=MS` | 0 | How long that player's projector takes, from 0 to 200 ms |
| `--log FILE` | drift.csv | The file that gets a row for each measurement |
| `--clips FILE` | | The running order. Without it, the show is one film with no end |
| `--check` | | List the clips and exit, with no connection and no log |

It exits with 0 when it's stopped, with 1 if rows are missing from the log, and with 2 for a wrong
command line or running order. Two notices call for a look:

- `lit, and replies are too slow to measure it` means that the player may be well out of step.
- `log: stuck, and rows are waiting` means that a write has taken 5 s. The file may be locked.

### The running order

Each line of the file is a clip, with its name, its start in the soundtrack, and its first and last
frames on the players. Spaces or tabs go between them, and a line that begins with `#` is a comment.
For the file above, `--check` prints this:

    trailer: 0:05.000 to 0:10.000, frames 0 to 149
    main: 0:15.000 to 25:15.000, frames 1000 to 45999

A name has ASCII letters, digits and hyphens, and can't be repeated. A start is minutes, a colon, two
digits of seconds and up to three decimals. It can be up to 71582:47.295, and a frame up to
4294967295. Clips may share frames, but one can't start before the one above has ended. The file is
read once, at the start, and is refused at its first wrong line.

In a gap, the players wait in the dark at the next clip's first frame, or at the first clip's once
all are over. Each is lit within 250 ms of a clip's start, and goes dark up to 150 ms before its end.
So a clip's first and last few frames aren't seen, and one of under about 200 ms may not be at all.

### A projector's delay

A projector takes time to put its player's picture on the dome. With `--delay 2=100`, player 2's
*right frame* is the one that belongs 100 ms later in the soundtrack, and it's corrected and logged by
that. In a pause the delay doesn't count, and every player holds the soundtrack's own frame.

Such a player starts a clip early by its delay, but stays dark until the soundtrack is in the clip.
Its blackout at the end is early by its delay too.

### The log

The keeper measures each player about ten times a second, and logs a row each time:

    time,player,frame,motion,drift_min,drift_max,round_trip_ms,picture,orders
    2027-01-07T09:45:59.608Z,1,16,playing,0,0,0.2,lit,show

The frame is the one that the player answered. Its drift is how many frames it's ahead of its right
frame, and is empty in a gap. That's a range, because a device may have read its position at any
moment between the question and the reply.

### Limits

- Don't give `--log` the name of the running order. The rows would be added to it, and spoil it.
- The dome stays dark if the keeper is stopped during a jump. If it's started with the soundtrack out
  of reach, the dome is dark until the soundtrack answers. Once it's stopped, nothing ends a clip.
- A player that's never shown, as when it starts too late or never finishes a seek, may get no notice
  but `dark`.
- While the soundtrack is out of reach, no clip starts, and a player that hangs isn't noticed. A clip
  ends by the last measurements, so in a long outage a fast player can pass its last frame.
- The 250 ms at a clip's start is for a player that was connected for the last 5 s of a playing gap,
  with the default limits, quick seeks and replies, and 24 to 60 frames a second. With less time, as
  between clips that touch, it comes back as after a skip. Slow replies end a clip earlier.
- A player steps back by its `--delay` at a pause, and lags by it after the resume. That can black it
  out if the delay is over about 145 ms at 30 frames a second, or 60 ms at 60. For a longer one, raise
  `--jump-frames`.
- A pause in the millisecond in which a frame begins can leave two players a frame apart.

## The protocol

The keeper connects to each device over TCP, and each message is a line. Real equipment needs a
bridge to this. Without `--clips`, frame 0 belongs at the start of the soundtrack.

| To | Line | What the device does |
|-|-|-|
| soundtrack | `where N` | Replies `sound N MILLISECONDS playing\|paused SKIPS`, where SKIPS counts the chapter skips so far |
| player | `where N` | Replies `player N FRAME playing\|paused\|seeking lit\|dark`, with the frame that it's on |
| player | `dark`, `show` | Hides or shows its picture |
| player | `seek FRAME` | Stops, goes to that frame and holds it |
| player | `play` | Plays, as soon as any seek has finished |
| player | `speed N` | Plays at N thousandths of its normal speed |

A player takes its lines in order, and replies only to `where`. It has to start up dark, and to close
its connection if it restarts. It has to report `lit` or `dark` as soon as it's ordered, or it will
be shown and dropped over and over.

It may hold its frame for a steady time of up to 500 ms after `play`. The keeper learns this *start
delay*, and sends `play` that much earlier. The player has to go on answering meanwhile, with any
motion. One that doesn't, or that takes longer or keeps changing, may stay dark.

It may answer `seeking` during a seek, or read no line until the seek has finished. A player of the
second kind has to seek in up to 900 ms, since one that's silent for over a second is dropped. It's
lit at most a second later than one that answers, unless two seeks come close together, as with a
pause and a quick skip. It may then lose over a second, whether or not it's dropped. Each of its
seeks may also bring a moment's notice of `dark, and replies are too slow to measure it`.

## What's proved

These hold for whatever the devices say. They're about the orders that the keeper sends, and what it
has heard by then.

- **The soundtrack is left alone.** It's sent only questions.
- **The options are obeyed.** Each player is judged by the `--fps`, `--allowed-frames` and
  `--jump-frames` that were given, and by its own `--delay`.
- **A player is shown only when it's close.** It's told to go dark before it's first measured, and is
  shown only by a measurement within the allowed frames. One that has been told to play has to be
  seen to move first, unless a seek or a pause comes in between.
- **A slow reply isn't taken for drift.** If the soundtrack ran steadily, a measurement's range holds
  the true drift. So a lit player that's exactly in step, in its clip, isn't corrected.
- **A reply from before a skip is never measured.** A reply waits until the soundtrack has answered a
  later question. If that shows a skip, a pause or a resume, nothing is decided or learned from it.
- **A large error is hidden.** After a skip, or a measurement that's wholly beyond `--jump-frames`,
  the player is dark before it gets any other order.
- **A small error is nudged.** While a lit player and the soundtrack both play in a clip, a smaller
  error doesn't black it out. If its whole range is ahead or behind, its speed is changed toward the
  right frame, by 3% at most. Its last orders on a connection end any nudge.
- **A gap is dark.** No player is left lit once the soundtrack is heard to be in no clip. None is
  shown at a frame outside the clip, or is sent to a frame that's in no clip.
- **A clip ends in the dark.** While the soundtrack plays, a lit player's blackout is set for no later
  than the keeper expects it or its right frame to pass the end. Losing the soundtrack doesn't change
  that time.

Some finer rules are proved too, with exceptions that src/player/rules.stet spells out.

## What's only tested

- **That anything happens in time, or at all.** The proofs don't rule out a player that stays dark
  through a clip, a blackout that's too early, or a panic. Every time above is only tested. So is
  NOTES.md's rule that a prompt player is lit once the soundtrack has played in a clip for 2 s.
- **Talking to the devices.** That covers the words of each line, connecting and reconnecting, that
  orders arrive and are obeyed, and that one player's trouble doesn't hold up the others.
- **Bringing a player back.** That covers timing its seeks and its start, choosing between a jump and
  a nudge while it's dark, and still waiting for it to move after a reconnection. It also covers
  noticing a move that wasn't counted as a skip, and that a quick reply gives a narrow range.
- **Reading and writing.** That covers the running order, finding the clip that's on and working out
  when it ends, the text of `--delay`, the notices and the log.

The tests run whole shows against the pretend dome, with generated running orders, delays, rewinds
and mishaps, and with injected faults. The keeper hasn't been run with real projectors.

To check it all, run `stet prove --thorough` and then `stet test --thorough --scripts`. NOTES.md has
the rest of the rules, and AGENTS.md says where things are in the code.
