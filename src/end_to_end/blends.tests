// When wines are blended, and how that is printed.
import server/scenarios { run_command }
import ../main { Settings, one_day, slow_pump, with_tool }

const remnants = "room 0\ntank A 1000 holds 600 Merlot\ntank B 1000 holds 350 Syrah\n"

test "two remnants share a tank, but only if their blend is approved" with scenarios {
  with_tool(() => {
    result = slow_pump.run(remnants + "blend Rouge of Merlot Syrah")
    expect result.exit_code == 0
    expect result.stdout.contains("1.  Blend  B -> A  350 L  Syrah into Merlot, making Rouge")
    expect result.stdout.ends_with("""
        Merlot         600 L              -600 L         0 L
        Syrah          350 L              -350 L         0 L
        Rouge            0 L              +950 L       950 L
        Total          950 L                           950 L

      """)

    expect slow_pump.run(remnants).exit_code == 1
    expect slow_pump.run(
      remnants + "tank C 100 holds 100 Gamay\nblend Rouge of Merlot Gamay"
    ).exit_code == 1
  })
}

test "a blend may go into another blend" with scenarios {
  with_tool(() => {
    result = Settings { ..one_day, pump: 500 }.run("""
      room 3500
      tank A 1000 holds 500 Merlot
      tank B 2000 holds 300 Syrah
      tank C 1500 holds 200 Gamay
      blend Red of Merlot Syrah
      blend Table of Red Gamay
      """)
    expect result.exit_code == 0
    expect result.stdout == """
      Thursday 2027-09-02: pump 500 L, wash 2 tanks
        1.  Blend  B -> A  300 L  Syrah into Merlot, making Red  B empty, A up to 800 L
        2.  Blend  C -> A  200 L  Gamay into Red, making Table   C empty, A up to 1,000 L
        3.  Wash   B
        4.  Wash   C

      The cellar on harvest day, Friday 2027-09-03
        Tank     Size    Level                Fill  Contents
        A     1,000 L  1,000 L  [##########]  100%  Table
        B     2,000 L           [          ]        empty, ready for the harvest
        C     1,500 L           [          ]        empty, ready for the harvest
        Room for the harvest: 3,500 L, with 3,500 L needed

      Where every liter went
        Wine    At the start  Sediment  Blending  At the end
        Merlot         500 L              -500 L         0 L
        Syrah          300 L              -300 L         0 L
        Gamay          200 L              -200 L         0 L
        Table            0 L            +1,000 L     1,000 L
        Total        1,000 L                         1,000 L

      """
  })
}

// The Syrah has to join the Gamay, but the Merlot can be racked on its own.
const one_blend_needed = """
  start 2027-09-01
  harvest 2027-09-03
  room 200
  min-fill 95%
  pump 2500
  washes 3
  tank A 500 dirty
  tank B 2000 holds 1050 Gamay
  tank C 500 min-fill 100% holds 450 Syrah
  tank D 1000 holds 1000 Merlot
  tank E 1000 min-fill 100% dirty
  rack C loss 30
  rack D loss 0

  """

test "a wine isn't blended just because another one has to be" with scenarios {
  blends = each(
    "blend Rouge of Syrah Gamay\nblend Clairet of Merlot Gamay",
    "blend Rouge of Syrah Gamay Merlot",
  )
  with_tool(() => {
    result = run_command("-", input: one_blend_needed + blends)
    expect result.exit_code == 0
    expect result.stdout.lines().first_where(line => line.starts_with("  Merlot"))
      == "  Merlot       1,000 L                         1,000 L"
  })
}
