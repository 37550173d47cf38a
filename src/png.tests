import codec

// Python's zlib reads these bytes back as the same pixels.
test "a small picture with long runs, short runs and both sizes of literal" {
  file = encode(100, 2, (x, y) => if y == 0 { 0xc81e05 } else if x < 2 { 0xff } else { 0x102030 })
  expect codec.base64(file)
    == "iVBORw0KGgoAAAANSUhEUgAAAGQAAAACCAIAAAAhLe5EAAAAHElEQVR4AWNglTsx4hGxiOE/AwgZKAiMeEQYAQAy2oKLmJMp/gAAAABJRU5ErkJggg=="
}

expect adler32("Wikipedia") == 0x11e6_0398

test "level streaks take little room" { expect encode(1000, 100, (_, y) => u32(y)).size < 4000 }
