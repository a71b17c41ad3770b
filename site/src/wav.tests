import codec

test "three samples make a file with a standard header, and a byte of padding" {
  expect codec.hex(encode([0.125, 0.0, -0.125], 48_000))
    == "52494646"
      + "28000000"
      + "57415645"
      + "666d7420"
      + "10000000"
      + "0100"
      + "0100"
      + "80bb0000"
      + "80bb0000"
      + "0100"
      + "0800"
      + "64617461"
      + "03000000"
      + "908070"
      + "00"
}
