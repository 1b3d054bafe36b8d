test "a ladder keeps its steps in the order written" {
  expect parse("INT:250ms, TERM:1m30s,KILL") == [
    Step { signal: :int, grace: 250ms },
    Step { signal: :term, grace: 90s },
    Step { signal: :kill, grace: 0s },
  ]
}

test "a signal has several spellings" {
  expect parse("{each("TERM", "SIGTERM", "term", "15")}:1s") == [Step { signal: :term, grace: 1s }]
}

test "a signal may be repeated, and a grace period may be zero" {
  expect parse("INT:0s,INT:0s").size == 2
}

test "a ladder that makes no sense is refused" {
  expect parse("") fails LadderError.unknown_signal("")
  expect parse("TERM:1s,") fails LadderError.unknown_signal("")
  expect parse("TREM:1s") fails LadderError.unknown_signal("TREM")
  expect parse("0:1s") fails LadderError.unknown_signal("0")
  expect parse("TERM") fails LadderError.missing_grace(:term)
  expect parse("TERM:soon") fails LadderError.bad_grace("soon")
  expect parse("TERM:-1s") fails LadderError.bad_grace("-1s")
  expect parse("STOP:1s") fails LadderError.only_pauses(:stop)
  expect parse("KILL,TERM:1s") fails LadderError.step_after_kill
}

test "any text is either a ladder or refused with a message" (text: Text) {
  steps = parse(text) catch e {
    expect not e.message().is_empty()
    return
  }

  expect steps.size == text.count(",") + 1
}
