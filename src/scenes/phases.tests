// The soak, the peak and the time molten.
import server/scenarios
import /src/main { expect_output, with_tool, write_run }
import /src/samples { logged }
import /src/traces { Reading }
import ./inputs { after_soak, column, log_of, long_oven, oversoaked_run, short_oven, short_run }

test "one noisy sample doesn't end the soak, but two molten readings in a row do" with scenarios {
  with_tool(() => {
    melts_twice = logged([
      (0, 25),
      (50, 150),
      (140, 200),
      (150, 220),
      (155, 220),
      (165, 195),
      (185, 195),
      (210, 242),
      (240, 242),
      (340, 42),
    ])
    columns = [column("U1", oversoaked_run(), from: 160, odd: "220"), column("U2", melts_twice)]
    write_run(log_of(columns), long_oven(), span: 5)
    expect_output("log", 1, """
      FAIL: 1 of 8 measurements misses its limit.

      probe    warming rate    soak time           peak  time molten
      allowed  up to 3 °C/s  60 to 120 s  235 to 250 °C   45 to 90 s
      U1          2.50 °C/s    ! 122.7 s       242.0 °C       61.4 s
      U2          2.50 °C/s       90.0 s       242.0 °C       63.5 s

      Tightest: U1, soak time 122.7 s, 2.7 s over the maximum of 120 s.
      """)
  })
}

// A joint that levels off at 229 °C.
fn cold_joint() -> List<Reading> { after_soak([(185, 229), (225, 229), (240, 217), (300, 97)]) }

test "one noisy sample doesn't pass a cold joint" with scenarios {
  with_tool(() => {
    write_run(log_of([column("U1", cold_joint(), from: 205, odd: "237")]), short_oven())
    expect_output("log", 1, """
      FAIL: 1 of 4 measurements misses its limit.

      probe    warming rate    soak time           peak  time molten
      allowed  up to 3 °C/s  60 to 120 s  235 to 250 °C   45 to 90 s
      U1          2.00 °C/s      100.0 s     ! 229.0 °C       65.3 s

      Tightest: U1, peak 229.0 °C, 6.0 °C under the minimum of 235 °C.
      U1 read 237 °C at 205 s, but one reading alone can't meet the peak's minimum.
      """)
  })
}

test "two readings can meet the peak's minimum, and one can break its maximum" with scenarios {
  with_tool(() => {
    columns = [
      column("U1", cold_joint(), from: 205, odd: "237 235"),
      column("Q5", cold_joint(), from: 205, odd: "251"),
    ]
    write_run(log_of(columns), short_oven())
    expect_output("log", 1, """
      FAIL: 1 of 8 measurements misses its limit.

      probe    warming rate    soak time           peak  time molten
      allowed  up to 3 °C/s  60 to 120 s  235 to 250 °C   45 to 90 s
      U1          2.00 °C/s      100.0 s       237.0 °C       65.3 s
      Q5          2.00 °C/s      100.0 s     ! 251.0 °C       65.3 s

      Tightest: Q5, peak 251.0 °C, 1.0 °C over the maximum of 250 °C.
      """)
  })
}

test "a log that starts in the soak covers neither the warming nor the soak" with scenarios {
  with_tool(() => {
    late = logged([(0, 160), (80, 200), (170, 205), (200, 240)]) + short_run()[201..]
    write_run(log_of([column("U1", late)]), short_oven())
    expect_output("log", 1, """
      FAIL: 2 of 4 measurements miss their limits.

      probe     warming rate    soak time           peak  time molten
      allowed   up to 3 °C/s  60 to 120 s  235 to 250 °C   45 to 90 s
      U1       ! ≥ 1.17 °C/s   ! ≥ 80.0 s       240.0 °C       59.7 s

      Tightest: U1, time molten 59.7 s, 14.7 s over the minimum of 45 s.
      The log doesn't cover all of the warming rate of U1, so that can't pass.
      The log doesn't cover all of the soak time of U1, so that can't pass.
      """)
  })
}

test "two molten spells add up, and a total just over the maximum isn't rounded onto it"
    with scenarios {
  with_tool(() => {
    melts_twice = after_soak([
      (170, 217),
      (185, 240),
      (210, 217),
      (215, 212),
      (220, 217),
      (240, 238),
      (265, 223),
      (270, 217.1),
      (275, 205),
      (300, 130),
    ])
    write_run(log_of([column("U1", melts_twice)]), short_oven())
    expect_output("log", 1, """
      FAIL: 1 of 4 measurements misses its limit.

      probe    warming rate    soak time           peak  time molten
      allowed  up to 3 °C/s  60 to 120 s  235 to 250 °C   45 to 90 s
      U1          2.00 °C/s      100.0 s       240.0 °C    ! 90.04 s

      Tightest: U1, time molten 90.04 s, 0.04 s over the maximum of 90 s.
      """)
  })
}
