import ./manifest { Title }

test "no character that's accepted as a title leaves its cell blank" {
  set_time_limit(120s)
  var unseen = List<Text>()
  for code in 0..=0x10ffff {
    char = Char.of(u32(code)) else continue
    name = Title.of("{char}") else continue
    if in_columns([[name]]).is_blank() { unseen.push(code.hex(4)) }
  }

  expect unseen == []
}
