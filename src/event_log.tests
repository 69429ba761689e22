test "a backlog that's full keeps its oldest lines, and says how many it dropped" {
  var lines = Lines()
  for _ in 0..max_waiting_bytes / 16 + 3 { lines.add("sixteen in all.") }
  expect lines.take_all()
    == "sixteen in all.\n".repeat(max_waiting_bytes / 16)
      + "(lines dropped while nobody was reading: 3)\n"

  lines.add("next")
  expect lines.take_all() == "next\n" and lines.is_empty()
}

test "the lines after a failed write say so, once" {
  var lines = Lines()
  lines.note_failure()
  expect lines.is_empty()  // Otherwise a full disk would be tried again without a pause.

  lines.add("next")
  expect lines.take_all() == "\n(some lines couldn't be written)\nnext\n"
  expect lines.take_all() == ""
}
