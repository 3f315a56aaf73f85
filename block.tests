test "mixing rounds to the nearest value" {
  for coverage in 0..=255 {
    for over in 0..=255 {
      var under = [u8(0); 64]
      under[..6].copy_from([0, 1, 127, 254, 255, u8(over)])
      mixed = mix(under, [u8(over); 64], [u8(coverage); 64])
      for i in 0..6 {
        expect mixed[i] == (over * coverage + Int(under[i]) * (255 - coverage) + 127) / 255
      }
    }
  }
}

test "a tint leaves two values no further apart than their faded distance, and may leave them so" {
  (opacity, distance) = (u8(each(1, 2, 85, 127, 128, 200, 254)), u8(each(0, 1, 8, 24, 100)))
  var most = 0
  for over in 0..=255 by 15 {
    for low in 0..=255 - distance {
      var under = [u8(low); 64]
      under[1] = u8(low) + distance
      mixed = mix(under, [u8(over); 64], [opacity; 64])
      most = max(most, Int(mixed[1]) - mixed[0])
    }
  }

  expect most == faded(distance, opacity)
}
