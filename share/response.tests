test "a choice is read back from its text" (choice: Choice) {
  expect Choice.read("{choice}") == choice
}

test "nothing else is taken for a choice" {
  expect Choice.read(each("", "0", "10", "-1", "none")) is none
}
