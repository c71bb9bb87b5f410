import math { tau }

test lead {
  10, 3          => 7
  3, 10          => -7
  2, 0xffff_ffff => 3
  0xffff_ffff, 2 => -3
  0x8000_0000, 0 => -0x8000_0000
}

test sine {
  0           => 0
  0x4000_0000 => 32768
  0x8000_0000 => 0
  0xc000_0000 => -32768
  0xffff_ffff => 0
}

test "a rotor at 50 Hz wraps 50 times in a second" {
  var phase: Phase = 0x8000_0000, wraps = 0
  for _ in 0..ticks_per_second {
    next = advanced(phase, centihertz(5000))
    if next < phase { wraps += 1 }
    phase = next
  }

  expect wraps == 50
}

test "the table is within a thousandth of the true sine and cosine, all the way round" {
  for count in 0..turn by 99_991 {
    radians = tau * F64(count) / F64(turn)
    expect (F64(sine(u32(count))) / 32768.0 - radians.sin()).abs() < 0.001
    expect (F64(cosine(u32(count))) / 32768.0 - radians.cos()).abs() < 0.001
  }
}
