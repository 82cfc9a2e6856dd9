// Tanks that are left alone.
import server/scenarios { CommandResult }
import ../main { blocked, one_day, with_tool }

test "a tank that's left alone isn't pumped, but is on the map and in the accounts" with scenarios {
  with_tool(() => {
    result = one_day.run("""
      room 0
      tank A 5000 holds 4700 Merlot
      tank B 2000 holds 2000 Merlot
      tank C 300 holds 300 Merlot
      leave B
      """)
    expect result.exit_code == 0
    expect result.stdout == """
      Thursday 2027-09-02: pump 300 L, wash 1 tank
        1.  Pump  C -> A  300 L  Merlot  C empty, A up to 5,000 L
        2.  Wash  C

      The cellar on harvest day, Friday 2027-09-03
        Tank     Size    Level                Fill  Contents
        A     5,000 L  5,000 L  [##########]  100%  Merlot
        B     2,000 L  2,000 L  [##########]  100%  Merlot, left alone
        C       300 L           [          ]        empty, ready for the harvest
        Room for the harvest: 300 L, with 0 L needed

      Where every liter went
        Wine    At the start  Sediment  Blending  At the end
        Merlot       7,000 L                         7,000 L
        Total        7,000 L                         7,000 L

      """
  })
}

test "an empty tank that's left alone takes no wine, and isn't room" with scenarios {
  with_tool(() => {
    result = one_day.run("""
      room 5000
      leave b  # Its valve leaks.
      tank A 5000 holds 5000 Merlot
      tank B 5000
      tank C 5000 dirty
      rack A loss 100
      """)
    expect result.exit_code == 0
    expect result.stdout == """
      Thursday 2027-09-02: pump 4,900 L, wash 2 tanks
        1.  Wash   C
        2.  Rack   A -> C  4,900 L  Merlot           A down to its sediment, C up to 4,900 L
        3.  Drain  A         100 L  Merlot sediment
        4.  Wash   A

      The cellar on harvest day, Friday 2027-09-03
        Tank     Size    Level                Fill  Contents
        A     5,000 L           [          ]        empty, ready for the harvest
        B     5,000 L           [          ]        empty, left alone
        C     5,000 L  4,900 L  [######### ]   98%  Merlot
        Room for the harvest: 5,000 L, with 5,000 L needed

      Where every liter went
        Wine    At the start  Sediment  Blending  At the end
        Merlot       5,000 L    -100 L               4,900 L
        Total        5,000 L    -100 L               4,900 L

      """
  })
}

test "a tank that's left alone isn't washed, and a blend may name its wine" with scenarios {
  with_tool(() => {
    result = one_day.run("""
      room 0
      tank A 5000 holds 5000 Merlot
      tank B 2000 holds 1950 Syrah
      tank C 3000 dirty
      blend Red of Merlot Syrah
      leave B
      leave C
      """)
    expect result.exit_code == 0
    expect result.stdout == """
      There's no work to do.

      The cellar on harvest day, Friday 2027-09-03
        Tank     Size    Level                Fill  Contents
        A     5,000 L  5,000 L  [##########]  100%  Merlot
        B     2,000 L  1,950 L  [######### ]   97%  Syrah, left alone
        C     3,000 L           [          ]        empty, left alone
        Room for the harvest: 0 L, with 0 L needed

      Where every liter went
        Wine    At the start  Sediment  Blending  At the end
        Merlot       5,000 L                         5,000 L
        Syrah        1,950 L                         1,950 L
        Total        6,950 L                         6,950 L

      """
  })
}

test "a tank is hired in place of one that's left alone" with scenarios {
  with_tool(() => {
    result = one_day.run("""
      room 0
      tank A 5000 holds 5000 Merlot
      tank B 5000
      rack A loss 100
      leave B
      hire H1 5000 from 2027-09-02 until 2027-09-02 price 400
      """)
    expect result.exit_code == 0
    expect result.stdout == """
      Hire H1, 5,000 L, from 2027-09-02 until 2027-09-02, for 400.
      The hire comes to 400.

      Thursday 2027-09-02: pump 9,800 L, wash 2 tanks
        1.  Rack   A -> H1  4,900 L  Merlot           A down to its sediment, H1 up to 4,900 L
        2.  Drain  A          100 L  Merlot sediment
        3.  Wash   A
        4.  Pump   H1 -> A  4,900 L  Merlot           H1 empty, A up to 4,900 L
        5.  Wash   H1

      The cellar on harvest day, Friday 2027-09-03
        Tank     Size    Level                Fill  Contents
        A     5,000 L  4,900 L  [######### ]   98%  Merlot
        B     5,000 L           [          ]        empty, left alone
        Room for the harvest: 0 L, with 0 L needed

      Where every liter went
        Wine    At the start  Sediment  Blending  At the end
        Merlot       5,000 L    -100 L               4,900 L
        Total        5,000 L    -100 L               4,900 L

      """
  })
}

test "every tank may be left alone" with scenarios {
  with_tool(() => {
    tanks = "tank A 5000 holds 5000 Merlot\ntank B 900\nleave B\nleave A\n"
    expect one_day.run(tanks + "room 0").exit_code == 0
    expect one_day.run(tanks + "room 800") == blocked([
      "No plan is possible.",
      "  - The harvest needs 800 L, but at most 0 L can be freed for it.",
      "There is a plan with one more tank of 800 L that has no minimum fill.",
    ])
    expect one_day.run(tanks + "room 800\nhire H 800 from 2027-09-02 price 1").stdout.contains("""
        A     5,000 L  5,000 L  [##########]  100%  Merlot, left alone
        B       900 L           [          ]        empty, left alone
        H       800 L           [          ]        empty, ready for the harvest
        Room for the harvest: 800 L, with 800 L needed
      """)
  })
}

test "a tank that needs work can't be left alone, and no other tank helps" with scenarios {
  others =
    "room 0\nleave A\ntank B 5000 min-fill 0%\n" + each("", "hire H 5000 from 2027-09-02 price 1\n")
  with_tool(() => {
    expect one_day.run(others + "tank A 5000 holds 4749 Merlot") == blocked([
      "No plan is possible.",
      "  - A is below its minimum fill, but it's to be left alone.",
    ])
    expect one_day.run(others + "tank A 5000 holds 5000 Merlot\nrack A loss 0")
      == blocked(["No plan is possible.", "  - A has to be racked, but it's to be left alone."])
    expect one_day.run(others + "tank A 5000 holds 4750 Merlot").exit_code == 0
    expect one_day.run(others + "tank A 5000 min-fill 0% holds 1 Merlot").exit_code == 0
  })
}

test "a tank that's left alone may be both reasons at once" with scenarios {
  with_tool(() => {
    result = one_day.run("""
      room 0
      tank A 5000 holds 4749 Merlot
      tank B 5000 min-fill 0%
      rack A loss 100
      leave A
      """)
    expect result.exit_code == 1
    expect result.stdout == """
      No plan is possible.
        - A has to be racked, but it's to be left alone.
        - A is below its minimum fill, but it's to be left alone.

      """
  })
}

test "the reasons and the advice don't count a tank that's left alone" with scenarios {
  with_tool(() => {
    result = one_day.run("""
      room 3000
      tank A 5000 holds 5000 Merlot
      tank B 4000
      tank C 1000
      leave B
      """)
    expect result.exit_code == 1
    expect result.stdout == """
      No plan is possible.
        - The harvest needs 3,000 L, but at most 1,000 L can be freed for it.
      There is a plan with one more tank of 2,000 L that has no minimum fill.

      """
  })
}

test "leaving an unknown tank, an offer, or a tank twice exits with 2" with scenarios {
  (lines, message) = each(
    ("leave Z", "line 8: there's no tank Z"),
    (
      "leave H1\nhire H1 5000 from 2027-09-02 until 2027-09-02 price 400",
      "line 8: H1 is for hire, so it can't be left alone",
    ),
    ("leave A\nleave a", "line 9: A is already left alone"),
  )
  with_tool(() => {
    expect one_day.run("room 0\ntank A 5000 holds 5000 Merlot\n" + lines)
      == CommandResult { exit_code: 2, stderr: "transfers: {message}\n" }
  })
}
