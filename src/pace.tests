// These tests run a Player against a pretend projector, with no network, so long waits are cheap.
import ./correction { Limits }
import ./helpers { at, playing, usual_limits }
import ./player { Player }
import ./protocol { Order }
import ./rehearsal/devices { Hardware, Projector }

type Bench { player: Player, projector: Projector, ms: Int = 0, skips: u64 = 0 }

fn Bench.new(start_ms: Int) -> Bench {
  hardware = Hardware { frames_per_second: 30.0, seek_time: 0s, start_time: 1ms * start_ms }
  var player = Player.new(Limits { ..usual_limits, rate: 30 })
  _ = player.follow(playing(0, 0), at(0))
  Bench { player, projector: Projector.new(hardware, at(0)) }
}

// Skips, and returns the milliseconds until the player is lit, or none if that's over the limit.
// Its seeks take these times in turn, over and over.
fn Bench.skip(edit self, seeks_ms: [Int], limit_ms: Int) -> Int? {
  start = @ms
  var seeks = 0
  @skips += 1
  while @ms - start <= limit_ms {
    @ms += 10
    for order in @orders_due() {
      if order is :seek(_) {
        @projector.hardware.seek_time = 1ms * seeks_ms[seeks % seeks_ms.size]
        seeks += 1
      }

      _ = @projector.hear(protocol.order_line(order), at(@ms))
    }

    if @projector.is_lit and seeks > 0 { return @ms - start }
    if @player.ask(at(@ms)) is some(question) {
      reply = @projector.hear(protocol.question_line(question), at(@ms)) else panic("it replies")
      @player.hear(protocol.parse_report(reply) else panic("that's a report"), at(@ms))
    }
  }

  none
}

fn Bench.orders_due(edit self) -> List<Order> {
  restart = @player.restart_if_due(at(@ms))
  if @ms % 20 != 0 { return restart }
  restart + @player.follow(playing(@ms, @ms, @skips), at(@ms)).orders
}

type StartMs = Int where 0 <= it <= 500
type OrdinaryMs = Int where 0 <= it <= 1500
type SeekMs = Int where 0 <= it <= 30_000
type StallMs = Int where 2000 <= it <= 120_000
type ShortStallMs = Int where 400 <= it < 2000
type History = List<OrdinaryMs> where it.size <= 3

fn bench_after(start_ms: Int, history: [OrdinaryMs]) -> Bench {
  var bench = Bench.new(start_ms)
  for seek_ms in history { expect bench.skip([seek_ms], 20_000) is not none }
  bench
}

test "a player is lit within 4 s of a stall, however long, and whatever came before" (
  start_ms: StartMs,
  history: History,
  stall_ms: StallMs,
  is_stalled_twice: Bool,
) {
  var bench = bench_after(start_ms, history)

  // A player whose only two seeks were both slow has shown nothing but that it's always slow.
  stall_count = if is_stalled_twice and not history.is_empty() { 2 } else { 1 }
  stalls = List.filled(stall_count, Int(stall_ms))
  expect bench.skip(stalls + List.filled(9, 80), stalls.sum() + 4000) is not none
}

// A first seek of under 2 s can't be told from an ordinary one, so it isn't cut short.
test "a short stall costs under 4 s too, besides learning a start delay" (
  start_ms: StartMs,
  stall_ms: ShortStallMs,
) {
  var prompt = Bench.new(0), learned = bench_after(start_ms, [80]), unknown = Bench.new(start_ms)
  seeks = [Int(stall_ms)] + List.filled(9, 80)
  expect prompt.skip(seeks, stall_ms + 4000) is not none
  expect learned.skip(seeks, stall_ms + 4000) is not none
  expect unknown.skip(seeks, stall_ms + 4300) is not none
}

test "a player whose every other seek stalls is lit within 4 s of the first" (stall_ms: StallMs) {
  var bench = bench_after(0, [80])
  expect bench.skip([stall_ms, 80], stall_ms + 4000) is not none
}

// A seek is noticed to have ended within 140 ms.
fn lead_after(seek_ms: Int) -> Int { max(500, (seek_ms + 140) * 3 / 2) }

test "seeks of up to 1.5 s cost one missed jump at most" (history: History, seek_ms: OrdinaryMs) {
  var bench = bench_after(0, history)
  in_time = lead_after(history.last() else 0)
  after_a_miss = seek_ms + 140 + lead_after(seek_ms)
  expect bench.skip([seek_ms], max(in_time, after_a_miss) + 250) is not none
}

type Pattern = List<SeekMs> where 1 <= it.size <= 5

test "a player comes back whatever pattern its seeks follow" (start_ms: StartMs, seeks: Pattern) {
  var bench = Bench.new(start_ms)
  expect bench.skip(seeks.map(ms => Int(ms)), 600_000) is not none
}

test "a player whose seeks stall in runs comes back" {
  var bench = bench_after(0, [80])
  expect bench.skip([10_000, 10_000, 80], 70_000) is not none
}
