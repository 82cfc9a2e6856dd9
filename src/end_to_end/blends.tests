// When wines are blended, and how that is printed.
import server/scenarios { run_command }
import ../main { slow_pump, with_tool }

const remnants = "room 0\ntank A 1000 holds 600 Merlot\ntank B 1000 holds 350 Syrah\n"

test "two remnants share a tank, but only if their blend is approved" with scenarios {
  with_tool(() => {
    result = slow_pump.run(remnants + "blend Rouge of Merlot Syrah")
    expect result.exit_code == 0
    expect result.stdout.contains("1.  Blend  B -> A  350 L  Syrah into Merlot, making Rouge")
    expect result.stdout.ends_with("""
        Merlot         600 L              -600 L         0 L
        Syrah          350 L              -350 L         0 L
        Rouge            0 L              +950 L       950 L
        Total          950 L                           950 L

      """)

    expect slow_pump.run(remnants).exit_code == 1
    expect slow_pump.run(
      remnants + "tank C 100 holds 100 Gamay\nblend Rouge of Merlot Gamay"
    ).exit_code == 1
  })
}

// The Syrah has to join the Gamay, but the Merlot can be racked on its own.
const one_blend_needed = """
  start 2027-09-01
  harvest 2027-09-03
  room 200
  min-fill 95%
  pump 2500
  washes 3
  tank A 500 dirty
  tank B 2000 holds 1050 Gamay
  tank C 500 min-fill 100% holds 450 Syrah
  tank D 1000 holds 1000 Merlot
  tank E 1000 min-fill 100% dirty
  rack C loss 30
  rack D loss 0

  """

test "a wine isn't blended just because another one has to be" with scenarios {
  blends = each(
    "blend Rouge of Syrah Gamay\nblend Clairet of Merlot Gamay",
    "blend Rouge of Syrah Gamay Merlot",
  )
  with_tool(() => {
    result = run_command("-", input: one_blend_needed + blends)
    expect result.exit_code == 0
    expect result.stdout.lines().first_where(line => line.starts_with("  Merlot"))
      == "  Merlot       1,000 L                         1,000 L"
  })
}
