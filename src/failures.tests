fn answer_to(cause: error.Error) -> Text {
  attempt(() => fail_with(cause)) catch failure { failure.answer() }
}

fn fail_with(cause: error.Error) -> Text { fail cause }

test "a library's message reaches the player only if the mistake was theirs" {
  expect answer_to(error.new(400, "that's too short")) == "No: that's too short."
  expect answer_to(error.new(507, "the disk is full"))
    == "No: the cave can't do that just now. Try again later."
  expect answer_to(error.new(504, "the disk didn't answer"))
    == "Trouble: that may or may not have been saved. Check before you try it again."
}
