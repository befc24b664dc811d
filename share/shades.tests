test "every spelling of a shade is the same shade" {
  expect parse(each("#FF0000", "#ff0000", "ff0000", " #f00 ", "red", "rgb(255 0 0)")) == 0xFF0000
}

test "what isn't an opaque color is refused" {
  expect parse(each("", "#", "#12345", "#GGGGGG", "#FF000080", "transparent")) is none
}

test "a shade is read back as it's written" (shade: Shade) { expect parse(hex(shade)) == shade }

expect hex(0x00A0FF) == "#00A0FF"
