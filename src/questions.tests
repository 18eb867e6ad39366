import ./helpers { at, between, playing }

fn reply_to(question: u64) -> Report {
  Report { question, frame: 100, motion: :playing, is_lit: true }
}

test "one question is open at a time, and they're about 100 ms apart" {
  var questions = Questions.new()
  expect questions.ask(at(0)) == 1
  expect questions.ask(at(5)) is none and questions.waiting_since() == at(0)

  questions.hear(reply_to(1), at(10))
  expect questions.waiting_since() is none
  expect questions.release(playing(20, 0)) is not none
  expect questions.ask(at(96)) is none
  expect questions.ask(at(97)) == 2
}

test "the gaps between questions take every length from 80 to 120 ms" {
  expect List.filled_by(41, n => gap_after(u64(n))).sorted()
    == List.filled_by(41, n => 80ms + 1ms * n)
}

test "a reply is held until the soundtrack has been asked again, and is used once" {
  var questions = Questions.new()
  _ = questions.ask(at(0))
  questions.hear(reply_to(1), at(10))
  expect questions.release(Reading { ..playing(0, 0), exchange: between(9, 15) }) is none
  expect questions.release(playing(30, 0))
    == Answer { report: reply_to(1), exchange: between(0, 10) }

  questions.hear(reply_to(1), at(40))
  expect questions.release(playing(50, 0)) is none
}

test "a forgotten question's reply is ignored, whenever it comes" {
  var questions = Questions.new()
  arrives = each(0..3)
  _ = questions.ask(at(0))
  if arrives == 0 { questions.hear(reply_to(1), at(5)) }
  questions.forget()
  if arrives == 1 { questions.hear(reply_to(1), at(10)) }
  expect questions.ask(at(15)) == 2
  if arrives == 2 { questions.hear(reply_to(1), at(20)) }
  expect questions.release(playing(30, 0)) is none
}

test "a reply to a question that wasn't asked is ignored" {
  var questions = Questions.new()
  _ = questions.ask(at(0))
  questions.hear(reply_to(2), at(5))
  expect questions.release(playing(30, 0)) is none
}
