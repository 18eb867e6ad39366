// Generated runs of mishaps and of the presenter's cues, and injected faults.
import server/scenarios { wait }
import ../rehearsal/devices { Motion }
import ../rehearsal/dome { Event }
import ../rehearsal/stage { Stage }
import ./inputs { DelayMs, Film, StartMs }
import ./show { Reel, Show, players, uneven_seeks, uneven_starts }
import ./theater {
  Bill, Rule, Tonight, happen, is_all_lit, is_dark_outside_clips, is_lit_within, new_dome, position,
  soon, start_keeper, throughout, with_lit_show, with_show,
}

with scenarios, Stage = new_dome(), Tonight = Bill {}

type Device = Int where 0 <= it <= players
type Projector = Int where 1 <= it <= players

type Mishap =
  | pause
  | play
  | skip(seconds: u8)
  | slip(Projector, frames: i8)
  | crash(Device)
  | hang(Device, centiseconds: u8)
  | lag(Device, ms: u8)
  | read_late(Device, ms: u8)
  | garble(Device)
  | start_in(Projector, StartMs, Motion)

type Story = List<(Mishap, u8)> where it.size <= 12

table event_for(mishap: Mishap) -> Event {
  :pause                      => :pause
  :play                       => :play
  :skip(seconds)              => :skip(1s * seconds)
  :slip(player, frames)       => :slip(player, frames)
  :crash(device)              => :crash(device)
  :hang(device, time)         => :hang(device, 10ms * time)
  :lag(device, time)          => :lag(device, 1ms * time)
  :read_late(device, time)    => :read_late(device, 1ms * time)
  :garble(device)             => :garble(device)
  :start_in(player, ms, says) => :start_in(player, 1ms * ms, says)
}

fn end_slow_replies() {
  for device in 0..=players {
    happen(:lag(device, 0s))
    happen(:read_late(device, 0s))
  }
}

// Each mishap is followed by a wait of up to a second.
test "whatever happens, the whole picture comes back" (story: Story) {
  set_time_limit(120s)
  with_show(uneven_seeks, except: [:shown_close, :shown_after_starting], _ => {
    for (mishap, gap) in story {
      happen(event_for(mishap))
      wait(4ms * gap)
    }

    end_slow_replies()

    // A player that's still being nudged passes in and out of step, so let them all settle first.
    wait(14s)
    expect throughout(1s, () => is_lit_within(1))
    expect Stage.tally().worst_measured <= 2

    // A slip looks like movement, and a hang may lose the seek that would have ended a start.
    if story.all(((mishap, _)) => mishap is not :slip(_, _) | :hang(_, _)) {
      expect Stage.tally().shown_while_starting == 0
    }
  })
}

data Slot { gap: u8, frames: u8 }
type Slots = List<Slot> where 1 <= it.size <= 4

// Clips of a frame to a few seconds, which may touch, and then a long film.
fn show_of(film: Film, slots: [Slot]) -> Show {
  var reels = List<Reel>(), start_ms = 0
  for index, slot in slots {
    start_ms += 10 * Int(slot.gap)
    (first, frames) = (1000 * (index + 1), Int(slot.frames) / 2 + 1)
    reels.push(Reel { name: "clip-{index}", start_ms, first, last: first + frames - 1 })
    start_ms += (F64(frames) * 1000.0 / film.rate).ceil().to_int() else panic("a show is finite")
  }

  reels.push(Reel { name: "film", start_ms, first: 10_000, last: 99_999 })
  Show { rate: film.rate, reels }
}

fn live_through(show: Show, story: Story) {
  with_show(show, except: Rule.all, _ => {
    for (mishap, gap) in story {
      happen(if mishap is :skip(to) { :skip(50ms * to) } else { event_for(mishap) })
      wait(4ms * gap)
    }

    end_slow_replies()
    happen(:play)
    wait(max(1ms * show.reels[show.reels.size - 1].start_ms - position(), 0s) + 12s)
    expect is_lit_within(2)
  })
}

test "whatever happens among the clips, every seek is to one, and the film comes on" (
  slots: Slots,
  story: Story,
) {
  set_time_limit(120s)
  live_through(show_of(:ntsc, slots), story)
}

test "with delays too, whatever happens, each player comes back at its own frame" (
  slots: Slots,
  delays_ms: [DelayMs; players],
  story: Story,
) {
  set_time_limit(120s)
  live_through(Show { ..show_of(:ntsc, slots), delays_ms }, story)
}

type Cue = pause | play | skip(to: u8)
type Cues = List<(Cue, u8)> where it.size <= 8

fn follow_cues(show: Show, start_times_ms: [StartMs], cues: Cues) {
  film_start = 1ms * show.reels[show.reels.size - 1].start_ms
  start_times = start_times_ms.map(ms => 1ms * ms)
  with_show(Show { ..show, start_times }, except: Rule.all, _ => {
    for (cue, gap) in cues {
      happen(match cue {
        :pause => :pause
        :play => :play
        :skip(to) => :skip(film_start * to / 250)
      })

      wait(25ms)  // The keeper has to hear of it.
      expect throughout(8ms * gap, is_dark_outside_clips)
    }

    happen(:play)
    wait(25ms)
    expect throughout(film_start + 3s - position(), is_dark_outside_clips)
    expect soon(3s, is_all_lit)
  })
}

test "wherever the presenter pauses or skips, no gap is lit, and the film comes on" (
  film: Film,
  slots: Slots,
  start_times_ms: [StartMs; players],
  cues: Cues,
) {
  set_time_limit(120s)
  follow_cues(show_of(film, slots), start_times_ms, cues)
}

test "with delays too, no pause or skip lights a gap" (
  film: Film,
  slots: Slots,
  delays_ms: [DelayMs; players],
  start_times_ms: [StartMs; players],
  cues: Cues,
) {
  set_time_limit(120s)
  follow_cues(Show { ..show_of(film, slots), delays_ms }, start_times_ms, cues)
}

test "the picture comes back after faults in the network, the disk and the keeper" {
  set_time_limit(120s)
  with_lit_show(uneven_seeks, process => {
    simulate(() => {
      happen(:crash(1))
      happen(:skip(60s))
      wait(3s)
    })

    if process.wait_for_exit(1s) is not none { _ = start_keeper() }
    expect soon(10s, () => is_lit_within(1))
  })
}

test "a show with clips comes back after faults in the network, the disk and the keeper" {
  set_time_limit(120s)

  // The film has to outlast the minute that the simulation waits after a fault.
  reel = Reel { name: "film", start_ms: 3000, first: 9, last: 99_999 }
  with_show(Show { reels: [reel], start_times: uneven_starts }, process => {
    simulate(() => wait(3.5s))
    if process.wait_for_exit(1s) is not none { _ = start_keeper() }
    expect soon(10s, () => is_lit_within(2))
  })
}
