test "a character that would break or reverse a line is escaped" {
  expect word("a\u{2028}b\u{202e}c\u{85}") == `"a\u2028b\u202ec\u0085"`
  expect word("größe") == "größe"
}
