test "mixing rounds to the nearest value" {
  for coverage in 0..=255 {
    for over in 0..=255 {
      for under in [0, 1, 127, 254, 255] {
        nearest = (over * coverage + under * (255 - coverage) + 127) / 255
        mixed = mix(u32(under * 0x01_0101), u32(over * 0x01_0101), u8(coverage))
        expect mixed == nearest * 0x01_0101
      }
    }
  }
}
