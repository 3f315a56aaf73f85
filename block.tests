test "mixing rounds to the nearest value" {
  for coverage in 0..=255 {
    for over in 0..=255 {
      var under = [u8(0); 64]
      under[..6].copy_from([0, 1, 127, 254, 255, u8(over)])
      mixed = mix(under, [u8(over); 64], [u8(coverage); 64])
      for i in 0..6 {
        expect mixed[i] == (over * coverage + Int(under[i]) * (255 - coverage) + 127) / 255
      }
    }
  }
}
