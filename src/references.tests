import unicode

test "storing a reference in capitals doesn't change how it reads" {
  set_time_limit(2m)
  for code in 0..0x2_0000 {
    typed = "a{Char.of(u32(code)) else continue}b"
    expect reading_of(unicode.nfc(unicode.upper(typed))) == reading_of(typed)
  }
}

test "references that read differently are told apart" {
  references = ["R1", "R 1", "R-1", "R/1", "R01", "R 1 2", "R 12", "RE1", "RÉ1"]
  expect Set.of(references.map(each => reading_of(each))).size == references.size
}
