fn masked(mask: Mask, text: Str) -> Text { apply(mask, text).utf8_lossy() }

test masked {
  "#:#:#", "ann,1200,09:15:02\n"        => "ann,1200,#:#:#\n"
  "##:##", "9:15 and 10:20"             => "##:## and ##:##"
  "pid #", "pid 7, pid x, paid 7, pid " => "pid #, pid x, paid 7, pid "
  "#:#", "12:"                          => "12:"
}

test "a mask never adds or removes a record" (text: List<u8>) {
  expect apply("#", text).count(byte => byte == '\n') == text.count(byte => byte == '\n')
}
