test "a subject is one line, even with a name from before those were tidied" {
  expect subject_for("Bo\r\nBcc: cy took it") == "Bo Bcc: cy took it"
}
