# Dome Playback Keeper

Holds a planetarium's video players in step with the soundtrack. It asks each player for its frame
about ten times a second, allows for the delay in the reply, and compares it with the soundtrack. A
small error gets a speed change of up to 3%. A large one gets a blackout, a jump ahead and a timed
restart, which is also how a crashed projector comes back. A player that's dark anyway may jump for a
small error too. It follows the presenter's pauses, chapter skips and rewinds, plays a running order
of clips, and logs each player's drift.

Once the soundtrack has been heard playing normally in a clip for 2 s, whatever it did before, every
untroubled, prompt player is lit until that clip's blackout. A prompt player starts and replies
promptly, and seeks in 80 ms. The 2 s is for 24 to 60 frames a second.

## Try it

`rehearsal` is a pretend dome, with a soundtrack at port 7000 and three players after it.

    stet build -o tmp/dome-keeper
    stet build src/rehearsal -o tmp/rehearsal

Run `tmp/rehearsal` in one terminal, and this in another:

    tmp/dome-keeper --soundtrack 127.0.0.1:7000 --fps 30 \
      --player 127.0.0.1:7001 --player 127.0.0.1:7002 --player 127.0.0.1:7003

Type `pause`, `play`, `skip 10m`, `slip 1 20`, `crash 2`, `hang 3 5s` or `lag 1 40ms` at the
rehearsal, and `look` to see where the players really are. Ctrl-C stops the keeper.

| Option | Default | Meaning |
|-|-|-|
| `--allowed-frames N` | 2 | A dark player is shown only when it's measured within N frames |
| `--jump-frames N` | 6 | An error of more than N frames is large |
| `--delay PLAYER=MS` | 0 | How long that player's projector takes, from 0 to 200 ms. Give it once for each |
| `--log PATH` | drift.csv | The file that gets a row for each measurement |
| `--clips FILE` | | The running order. Without it, the show is one film with no end |
| `--check` | | List the clips and exit, with no connection and no log |

The keeper prints a line whenever a player or the soundtrack changes. Players are numbered in the
order given. It exits with 0 when stopped, with 1 if rows are missing from the log, and with 2 for a
wrong command line or running order. Two notices call for a look:

- `lit, and replies are too slow to measure it`: that player may be well out of step.
- `log: stuck, and rows are waiting`: a write has taken 5 s, perhaps because the file is locked.

The log looks like this:

    time,player,frame,motion,drift_min,drift_max,round_trip_ms,picture,orders
    2027-01-07T09:45:59.608Z,1,16,playing,0,0,0.2,lit,show

Drift is in frames, and is positive when the player is ahead. It's a range, because a device may
have read its position at any moment between the question and the reply.

## A projector's delay

A projector takes time to put its player's picture on the dome. If player 2's takes 100 ms and player
3's takes 40, add `--delay 2=100 --delay 3=40` to the command. While the soundtrack plays, each one's
right frame is then the one that belongs that much later, which for player 2 is three frames ahead at
30 frames a second. Showing, nudges, jumps and the log's drift all go by that frame. The log's `frame`
is still what the player answered.

In a pause the delay doesn't count, and every player holds the soundtrack's own frame.

The limits:

- So a player steps back by its delay at a pause, and lags by it after the resume. If either is
  above `--jump-frames`, it may be blacked out as a large error. Otherwise a lit player's lag is
  nudged away, over several seconds. Hearing of the change and rounding add about 20 ms and a frame,
  so with the default of 6, a prompt player stays lit with a delay of up to about 145 ms at 30
  frames a second, or 60 ms at 60. For a longer one, raise `--jump-frames`.
- With a running order, a player is started early by its delay, but is still dark until the
  soundtrack is in the clip. So that much more of the clip's opening may not be seen. Its blackout at
  the end is early by its delay too.
- The rehearsal knows of no delays, so `look` counts them as frames ahead.

## A running order

Each line of the file is a clip: its name, its start in the soundtrack, and its first and last
frames on the players. The fields go between spaces or tabs. The file is read once, at the start.

    # Evening show
    trailer 1:30 0 899
    main 2:05.5 1000 45999

Add `--clips show.txt` to the command above, and `--check` too to see when each clip ends:

    trailer: 1:30.000 to 2:00.000, frames 0 to 899
    main: 2:05.500 to 27:05.500, frames 1000 to 45999

A name has ASCII letters, digits and hyphens, and can't be repeated. A start is minutes, a colon, two
digits of seconds and up to three decimals. A clip can't start before the one above has ended, but
clips may share frames. A file with a mistake is refused, with its first wrong line.

In a gap, every player waits in the dark at the next clip's first frame, or at the first clip's once
all are over, and the log's drift columns are empty. A player may first be run there for a moment,
to learn its start delay. It's lit within 250 ms of a clip's start, and goes dark up to 150 ms and
its `--delay` before the end. The keeper prints `clip: waiting for main`, `clip: in main`,
`clip: all are over` and `player 1: dark, and ready`.

The limits:

- The 250 ms is for a player that was connected for the last 5 s of a playing gap, with the default
  limits, quick seeks and replies, and 24 to 60 frames a second. With too little time to get ready,
  as between clips that touch, it comes back as after a skip.
- So the first and last few frames of a clip aren't seen, and a clip of under about 200 ms may not
  be seen at all. Slow replies bring the blackout earlier.
- While the soundtrack is out of reach, a clip ends by the last measurements, and none starts. In a
  long outage, a player whose clock is fast can pass its last frame before it goes dark.
- After a rewind, an outage or a stalled seek, a player that has gone to wait for the next clip
  comes back only if it would be seen for a second, or in a pause.
- Once the keeper is stopped, nothing ends a clip.
- A start can be up to 71582:47.295 and a frame up to 4294967295, as in the protocol.
- The rehearsal knows of no clips, so `look` counts frames ahead as if for one whole film.

## The protocol

The keeper connects to each device over TCP, and each message is a line. Real equipment needs a
bridge to this. Without `--clips`, frame 0 belongs at the start of the soundtrack.

| To | Line | What the device does |
|-|-|-|
| soundtrack | `where N` | Replies `sound N MILLISECONDS playing\|paused SKIPS`, where SKIPS counts the chapter skips so far |
| player | `where N` | Replies `player N FRAME playing\|paused\|seeking lit\|dark`, with the frame that it's on |
| player | `dark`, `show` | Hides or shows its picture |
| player | `seek FRAME` | Stops, goes to that frame and holds it |
| player | `play` | Plays, as soon as any seek has finished |
| player | `speed N` | Plays at N thousandths of its normal speed |

A player takes its lines in order, and replies only to `where`. It has to start up dark, and to
close its connection if it restarts.

It may answer `seeking` during a seek, or finish the seek before it reads its next line. But a player
that's silent for over a second is dropped, and **that includes a seek**. So one of the second kind
has to seek in up to 900 ms. It's then lit at most a second later than one of the first, unless two
seeks come close together, as with a pause and a quick skip. It may then lose over a second, whether
or not it's dropped. Each of its seeks may also bring a moment's notice that its replies are too slow.

It may hold its frame for a steady time of **up to 500 ms** after `play`, and answer `playing`,
`paused` or `seeking` meanwhile. The keeper learns each player's delay at its first jump or in a
gap, and sends `play` that much earlier. A player that takes longer, or whose delay keeps changing,
may stay dark. A resume can't be foreseen, so there a late start is nudged or blacked out like any
other error.

## Other limits

- Don't give `--log` the name of the running order. The rows would be added to it, and spoil it.
- A player has to report `lit` or `dark` as soon as it's ordered, or it's shown and dropped over and
  over. It also has to answer during its start delay, or it may never be shown.
- A player that's never shown, as when it starts too late or never finishes a seek, may get no notice
  but `dark`.
- The dome stays dark if the keeper is stopped during a jump. If it's started with the soundtrack out
  of reach, the dome is dark until the soundtrack answers.
- A player that hangs while the soundtrack is out of reach isn't noticed until that's back.
- A pause in the millisecond in which a frame begins can leave two players a frame apart.

## What's proved

A *measurement* compares one reply of a player with the soundtrack, and gives a range for its drift.
An error is *certain* if the whole range shows it. Drift is counted from the player's *right frame*,
which is the one that belongs its `--delay` later while the soundtrack plays, and the soundtrack's
own in a pause.

- **The soundtrack is left alone.** It's sent only questions. No connection gets an order until a
  reply that starts with `player` has been read. That the reply came from the same address is only
  tested.
- **The options are obeyed.** Every measurement is judged by the `--fps`, `--allowed-frames` and
  `--jump-frames` that were given, and by that player's own `--delay`, never another's.
- **A player starts dark.** It's told to go dark and to run at normal speed before it's measured.
  Its last orders end any nudge, and black it out if it's dropped. In between, it's sent only what
  the rules below decide, and each decision once.
- **It's shown only when it's close.** A measurement has to put it within the allowed frames of its
  right frame, with one to spare while the soundtrack plays.
- **One that's close is shown,** if it has a frame to spare, is at a frame of the clip, and plays or
  pauses along with the soundtrack. The exceptions are a player that's partway through a jump or a
  start, one that's waiting for a clip, and one whose blackout for the clip's end is due.
- **It isn't shown before it moves.** Once it's told to play, it has to answer `playing` from past the
  frame that it held. A new seek, or a measurement in a pause, ends that wait. That the wait lasts
  through a reconnection is only tested.
- **A gap is dark.** No player is shown, or left lit, once the soundtrack is heard to be in no clip.
  None is shown at a frame outside the clip, or told to seek to a frame that's in no clip.
- **A clip ends in the dark.** A player that's measured past the last frame goes dark. While the
  soundtrack plays, a lit player's blackout is set for no later than the soundtrack or its right
  frame could reach the end, or than the keeper expects the player to. Losing the soundtrack doesn't
  change that time. Once it has come, the next check blacks the player out.
- **A clip isn't given up early.** After each reading of the soundtrack, however it got there, no
  player is headed past the clip that it's in or is coming to. Nor does a blackout send one past it
  while the soundtrack is heard. The exceptions are a clip whose last frame will be the player's
  right frame within a second of its shortest jump, and a pause in a clip's last millisecond. As
  each seek is timed, that jump is set at 3 s or less, unless that seek and the one before both took
  over 1.5 s.
- **A slow reply isn't drift.** The range holds the true drift, whether the question or the reply was
  slow. So a lit player that's exactly in step, in its clip, isn't taken to have an error. A slow
  reply can still bring forward the blackout at a clip's end, and one that takes over a second gets
  the player dropped.
- **A reply from before a skip is never measured.** A reply waits until the soundtrack has answered a
  later question. If that shows a skip, a pause or a resume, no reply to an earlier question is
  measured from then on, and any timed restart is called off. A player's seeks and starts are timed
  only by replies that are measured.
- **A large error is hidden.** After a skip, or a large error that's certain, the player is dark
  before it gets any other order. A skip then gets a jump, unless the player has already been sent
  to where it has to wait. So does the error, unless the player is seeking, partway through a jump
  or waiting for a clip. The jump is to over half a second past the right frame, or in a pause to
  the soundtrack's frame, or else to the frame where the player waits for a clip.
- **A small error is nudged.** Short of a clip's end, it never blacks out a player that plays or
  pauses along with the soundtrack, or that's within its time to start. While both play, each
  measurement that's certainly ahead slows the player down, and each that's certainly behind speeds
  it up, by 3% at most. That leaves out a player that's jumping, waiting or being restarted. A dark
  one may jump instead, unless the keeper has found that its last jump missed.
- **Without a running order, the exceptions for clips don't apply.** No player waits for a clip, or is
  blacked out for the end of one. This assumes that the keeper's clock doesn't run backward.

### Where the proofs stop

- They're about what the keeper sends. That a player gets an order and obeys it is only tested.
- They don't say that anything happens in time, or at all: that questions keep being asked, that
  replies are kept, or that a restart or the check for a clip's end comes.
- **They don't rule out a player staying dark through a clip.** One that's headed for the right
  clip still has to get there, and nothing proved limits how early its blackout comes. The 2 s is only
  tested.
- A slow reply widens the range, so a lit player on a slow link can stay well out of step. That a
  quick reply gives a narrow range, which showing and every correction depend on, is only tested.
- The true drift is the drift as the player looked at its position, if the soundtrack ran steadily
  by the keeper's clock until its next reading. A player can slip after that.
- A skip counts from when the keeper hears of it (see NOTES.md). A change in the soundtrack's count
  is proved to be taken as a skip. Noticing a move that wasn't counted is only tested.
- A skip while the soundtrack is out of reach isn't taken as one. No reply from before the outage is
  measured afterward, but the time that earlier replies set for a clip's blackout still stands.
- They're about the clips as the keeper holds them. Reading the file, passing it to each player's
  task, finding the clip that's on or next and the frame to wait at are only tested. So is
  working out when a clip ends, and when a player will get to its last frame.
- They don't rule out a panic, which would stop the keeper. Overflow, and that a reply's time isn't
  before its question's, are checked at run time.

### What's only tested

- **Talking to devices:** the words of each order and the fields of each reply, connecting and
  reconnecting, blacking out a player that doesn't answer in time, passing the soundtrack's readings
  to the players' tasks, and that one player's trouble doesn't hold up the others.
- **Starting:** the timing of a restart, learning a start delay, how long a player has to start, and
  coming back after a stalled seek, a rewind or a seek in which a player doesn't answer. So is
  choosing between a jump and a nudge for a dark player, and finding that a jump missed.
- **Clips:** the 250 ms at a clip's start, the 150 ms at its end, and not sending a waiting player to
  its frame again.
- **The rest:** reading and refusing `--delay`, starting a player early by it, the notices and the
  log.

The tests run whole shows against the pretend dome, at several rates and limits, with generated
running orders, delays, rewinds and mishaps, and injected faults. It hasn't been run with real
projectors.
