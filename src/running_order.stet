// The clips of a show, and the file that lists them.
import ./clip { Clip }
import ./timing { FrameRate }

const blanks = ascii_set(" \t")
const name_chars = ascii_set_where(c => c is 'a'..='z' | 'A'..='Z' | '0'..='9' | '-')

// Every player's task has one, so the lists are shared.
pub type RunningOrder { pub readonly clips: Frozen<List<Clip>>, names: Frozen<List<Text>> }
  claim @clips.size > 0
  claim is_in_order(@clips)

// So no two clips are equal, and a clip tells its own index.
spec fn is_in_order(clips: [Clip]) -> Bool {
  every later in 0..clips.size {
    every earlier in 0..later { clips[earlier].start < clips[later].start }
  }
}

// With no file, the show is one clip that has no name and no end.
pub fn RunningOrder.whole_film() -> RunningOrder {
  RunningOrder { clips: Frozen.of([Clip.whole_film()]), names: Frozen.of([]) }
}

// The index of the clip that's on at this position, or else of the next. It's past the last clip
// once all are over.
pub fn RunningOrder.index_at(self, position: Duration, rate: FrameRate) -> Size {
  @clips.partition_point(clip => clip.is_over_at(position, rate))
}

// It's none in a gap.
pub fn RunningOrder.clip_at(self, position: Duration, rate: FrameRate) -> Clip? {
  claim if result is some(clip) { @clips.has(clip) and clip.is_on_at(position, rate) }

  clip = try @clips.get(@index_at(position, rate))
  if clip.is_on_at(position, rate) { clip } else { none }
}

pub spec fn RunningOrder.has_frame(self, frame: Int) -> Bool {
  any clip in @clips { clip.has_frame(frame) }
}

// What the operator is told of this position, or none for the whole film.
pub fn RunningOrder.describe(self, position: Duration, rate: FrameRate) -> Text? {
  index = @index_at(position, rate)
  clip = @clips.get(index) else return "all are over"
  name = try @names.get(index)
  if position < clip.start { "waiting for {name}" } else { "in {name}" }
}

// The limits are those of the protocol, in which a position and a frame each have 32 bits.
pub table Mistake | message: LogLine {
  fields          | "expected a name, a start, a first frame and a last frame"
  name            | "a name has only ASCII letters, digits and hyphens"
  start           | "expected a start such as 1:30 or 2:05.5, up to 71582:47.295"
  frame           | "expected a frame from 0 to 4294967295"
  backward        | "the last frame is below the first"
  repeated        | "an earlier clip has that name"
  overlap         | "it starts before the clip above has ended"
}

pub type Refusal = no_clips | wrong_line(number: Int, Mistake)

pub fn parse(text: Str, rate: FrameRate) -> RunningOrder {
  var clips = List<Clip>(), names = Set<Text>()
  for index, line in text.lines() {
    invariant is_in_order(clips)

    fields = line.split_in(blanks).filter(field => not field.is_empty())
    if fields.is_empty() or fields[0].starts_with("#") { continue }
    clip = parse_clip(fields) catch mistake { fail Refusal.wrong_line(index + 1, mistake) }
    if not names.add(fields[0]) { fail Refusal.wrong_line(index + 1, :repeated) }
    if clips.last() is some(above) and not above.is_over_at(clip.start, rate) {
      fail Refusal.wrong_line(index + 1, :overlap)
    }

    clips.push(clip)
  }

  if clips.is_empty() { fail Refusal.no_clips }
  RunningOrder { clips: Frozen.of(clips), names: Frozen.of(names.keys()) }
}

fn parse_clip(fields: [Str]) -> Clip {
  [name, start_text, first_text, last_text] = fields else fail Mistake.fields
  if not name.bytes.all(c => name_chars.has(c)) { fail Mistake.name }
  start = parse_start(start_text) else fail Mistake.start
  first = parse_number(first_text) else fail Mistake.frame
  last = parse_number(last_text) else fail Mistake.frame
  if last < first { fail Mistake.backward }
  Clip { start, first, last }
}

fn parse_number(digits: Str) -> u32? { u32.of(try digits.parse_digits(10)) }

fn parse_start(text: Str) -> Duration? {
  (minutes, some(rest)) = text.cut(':') else return none
  (seconds, fraction) = rest.cut('.')
  decimals = fraction else "0"
  if seconds.size != 2 or not 1 <= decimals.size <= 3 { return none }
  whole_seconds = try parse_number(seconds)
  if whole_seconds >= 60 { return none }
  thousandths = try parse_number(decimals.pad_end(3, '0'))
  ms = (Int(try parse_number(minutes)) * 60 + whole_seconds) * 1000 + thousandths
  Duration.from_ms(try u32.of(ms))
}

// What `--check` prints.
pub fn RunningOrder.listing(self, rate: FrameRate) -> Text {
  var text = ""
  for index, name in @names {
    clip = @clips[index]
    (some(end), some(last)) = (clip.end(rate), clip.last) else panic("a listed clip has an end")
    times = "{format_position(clip.start)} to {format_position(end)}"
    text.add("{name}: {times}, frames {clip.first} to {last}\n")
  }

  text
}

fn format_position(position: Duration) -> Text {
  ms = position.round_up(1ms).ms()
  "{ms / 60_000}:{(ms / 1000 % 60).zero_pad(2)}.{(ms % 1000).zero_pad(3)}"
}
