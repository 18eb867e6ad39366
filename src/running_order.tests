test parse_start {
  "0:00"         => 0s
  "2:05.5"       => 125.5s
  "002:05.05"    => 125.05s
  "119:59.999"   => 7199.999s
  "71582:47.295" => 4_294_967.295s
  "71582:47.296" => none
  "2:60"         => none
  "2:5"          => none
  "2:005"        => none
  "2:05."        => none
  "2:05.1234"    => none
  "2:05.+5"      => none
  "2:+5"         => none
  "-2:05"        => none
  ":05"          => none
  "125"          => none
  "1:02:05"      => none
}

test "the first wrong line is refused, with its reason" {
  (line, mistake) = each(
    ("main 2:00 5", Mistake.fields),
    ("main 2:00 5 9 # the film", Mistake.fields),
    ("main\u{c}2:00 5 9", Mistake.fields),
    ("the_film 2:00 5 9", Mistake.name),
    ("café 2:00 5 9", Mistake.name),
    ("main 2:60 5 9", Mistake.start),
    ("main 2:00 +5 9", Mistake.frame),
    ("main 2:00 5 4294967296", Mistake.frame),
    ("main 2:00 5 4", Mistake.backward),
    ("logo 2:00 5 9", Mistake.repeated),
    ("main 1:01.999 5 9", Mistake.overlap),
    ("main 0:00 5 9", Mistake.overlap),
  )
  expect parse("# Tonight\nlogo 1:00 0 59\n \t\n{line}\nnonsense", 30) fails Refusal.wrong_line(
    4,
    mistake,
  )
}

test "clips may touch and share frames, and lines may be indented" {
  running_order = parse("\u{feff}a 0:00 0 59\r\n  # Again\r\n\tA 0:02 0 59 \r\n", 30)
  expect running_order.listing(30)
    == "a: 0:00.000 to 0:02.000, frames 0 to 59\nA: 0:02.000 to 0:04.000, frames 0 to 59\n"
}

test "the next clip may start at the end that's listed, and not a millisecond before" (
  first: u16,
  more: u16,
  rate: FrameRate,
) {
  clip = "a 0:07.5 {first} {Int(first) + more}\n"
  end = 7.5s + 1ms * ((Int(more) + 1) * 1_000_000).ceil_div(rate.units)
  expect parse("{clip}b {format_position(end)} 0 0", rate)
    .listing(rate)
    .starts_with("a: 0:07.500 to {format_position(end)},")
  expect parse("{clip}b {format_position(end - 1ms)} 0 0", rate) fails Refusal.wrong_line(
    2,
    :overlap,
  )
}

test "the longest clip, at the latest start and the lowest rate, is listed" {
  expect parse("a 71582:47.295 0 4294967295", 1).listing(1)
    == "a: 71582:47.295 to 71654371:03.295, frames 0 to 4294967295\n"
}

fn place(position: Duration) -> Text? {
  parse("logo 0:01 0 899\nflash 0:31.031 0 0\nfilm 0:31.065 7 7", 29.97).describe(position, 29.97)
}

// The logo ends at 31.030030… s.
test place {
  0s           => "waiting for logo"
  999ms        => "waiting for logo"
  1s           => "in logo"
  31_030_030us => "in logo"
  31_030_031us => "waiting for flash"
  31.031s      => "in flash"
  31.065s      => "in film"
  31.099s      => "all are over"
}
