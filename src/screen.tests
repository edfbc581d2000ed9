import system { FakeStdout, Stdout }

test "a terminal that comes back gets what it missed, in order" with Stdout = FakeStdout.new() {
  var screen = Screen.new()
  screen.print("one")
  for line in ["two", "three"] {
    Stdout.write_unbuffered.answer_next(:timed_out)
    screen.print(line)
  }

  expect Stdout.out == "one\n".bytes

  screen.print("four")
  expect Stdout.out == "one\ntwo\nthree\nfour\n".bytes
}
