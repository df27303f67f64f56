expect spaced_form(" Quercus\u{a0} ROBUR ") == "quercus robur"
expect spaced_form("Isoe\u{308}tes") == spaced_form("Isoëtes")

// A Greek sigma's lower case can depend on what follows it.
expect plain_form("Aus ΟΣ.Α") == plain_form("Aus ΟΣ. Α")
expect Spelling.of("Mentha × piperita L.") is not none

test "what can't be a path segment isn't a name" {
  expect Spelling.of(each("", " ", "..", "a/b", "a\nb")) is none
}
