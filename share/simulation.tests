test "red comes out as it does when worked by hand" {
  expect as_seen(0xFF0000, :protan) == 0x6D5F00
  expect as_seen(0xFF0000, :deutan) == 0xA39000
  expect as_seen(0xFF0000, :tritan) == 0xFF000F
  expect as_seen(0xFF0000, :mono) == 0x7F7F7F
}

test "everyone sees a gray as it is" (level: u8, kind: Vision) {
  expect as_seen(Int(level) * 0x010101, kind) == Int(level) * 0x010101
}

test "a red that's lost beside a green gets suggestions that stand well clear of it" {
  (red, green) = (0xD62728, 0x2CA02C)
  expect distance(red, green) > 0.25 and separation(red, [green]) < 0.06
  expect suggestions(red, [green]) == [0x850028, 0xFF79A7, 0xA80041, 0xA80000]
  expect separation(0x850028, [green]) > 0.2
}

test "every suggestion is a noticeable gain" (shade: Shade, first: Shade, second: Shade) {
  least = separation(shade, [first, second]) + 0.02
  expect suggestions(shade, [first, second]).all(it => separation(it, [first, second]) > least)
}

test "nothing is suggested for a color with no neighbors" (shade: Shade) {
  expect suggestions(shade, []).is_empty()
}
