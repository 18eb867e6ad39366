# Dome Playback Keeper

Holds a planetarium's video players in step with the soundtrack. It asks each player for its frame
about ten times a second, allows for the delay in the reply, and compares it with the soundtrack. A
small error gets a speed change of up to 3%. A large one gets a blackout, a jump ahead and a timed
restart, which is also how a crashed projector comes back. It follows the presenter's pauses and
chapter skips, and logs each player's drift.

## Try it

`rehearsal` is a pretend dome, with a soundtrack at port 7000 and three players after it.

    stet build -o tmp/dome-keeper
    stet build src/rehearsal -o tmp/rehearsal

Run `tmp/rehearsal` in one terminal, and this in another:

    tmp/dome-keeper --soundtrack 127.0.0.1:7000 --fps 30 \
      --player 127.0.0.1:7001 --player 127.0.0.1:7002 --player 127.0.0.1:7003

Type `pause`, `play`, `skip 10m`, `slip 1 20`, `crash 2`, `hang 3 5s` or `lag 1 40ms` at the
rehearsal, and `look` to see where the players really are. Ctrl-C stops the keeper.

| Option | Default | Meaning |
|-|-|-|
| `--allowed-frames N` | 2 | A dark player is shown only when it's measured within N frames |
| `--jump-frames N` | 6 | An error of more than N frames is large |
| `--log PATH` | drift.csv | The file that gets a row for each measurement |

The keeper prints a line whenever a player or the soundtrack changes. Players are numbered in the
order given. It exits with 0 when stopped, with 1 if rows are missing from the log, and with 2 for a
wrong command line.

    time,player,frame,motion,drift_min,drift_max,round_trip_ms,picture,orders
    2027-01-07T09:45:59.608Z,1,16,playing,0,0,0.2,lit,show

Drift is in frames, and is positive when the player is ahead. It's a range, because a device may
have read its position at any moment between the question and the reply.

## The protocol

The keeper connects to each device over TCP, and each message is a line. Frame 0 belongs at the
start of the soundtrack.

| To | Line | What the device does |
|-|-|-|
| soundtrack | `where N` | Replies `sound N MILLISECONDS playing\|paused SKIPS`, where SKIPS counts the chapter skips so far |
| player | `where N` | Replies `player N FRAME playing\|paused\|seeking lit\|dark`, with the frame that it's on |
| player | `dark`, `show` | Hides or shows its picture |
| player | `seek FRAME` | Stops, goes to that frame and holds it |
| player | `play` | Plays, as soon as any seek has finished |
| player | `speed N` | Plays at N thousandths of its normal speed |

A player takes its lines in order, and replies only to `where`. It has to start up dark, and to
close its connection if it restarts.

## What's proved

- The soundtrack's connection carries only questions, and no connection gets an order until it has
  answered as a player.
- A player is told to show its picture only on a measurement whose whole range is within the allowed
  frames. That range holds the true drift however the delays were split, if the soundtrack ran
  steadily by the keeper's clock in between.
- A reply is used only after the soundtrack has answered a later question. If the soundtrack's count
  of skips has changed, no reply to a question asked so far is ever used.
- A measured error that's certainly large leaves the player dark. While the soundtrack plays, a
  player is dark before it's told to jump.
- A smaller error never blacks out a player that's playing or paused along with the soundtrack. A
  player that's certainly ahead is never sped up by a nudge, nor one that's behind slowed down, and
  no nudge is over 3%.

The rest is only tested: reading and writing the lines, stamping them with the time, noticing a skip
that wasn't counted, the aim and timing of a jump, following pauses, reconnecting, the log, and that
one player's trouble doesn't hold up the others. The tests run whole shows against the pretend dome,
with generated mishaps and injected faults. It hasn't been run with real projectors.
