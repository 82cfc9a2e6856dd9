// Names, their quotes, and comments.
import server/scenarios { CommandResult }
import ../main { one_day, two_days, with_tool }

fn needs_quotes(line: Int) -> CommandResult {
  CommandResult {
    exit_code: 2,
    stderr: "transfers: line {line}: put quotes around a wine's name if a # comes next\n",
  }
}

test "a comment can't follow a wine's name that has no quotes" with scenarios {
  with_tool(() => {
    expect two_days.run("""
      room 10000
      tank A 5000 holds 5000 Lot # 5
      tank B 5000 holds 5000 Lot # 6
      tank C 10000
      rack A loss 100
      rack B loss 100
      """)
      == needs_quotes(7)
    expect two_days.run("""
      room 0
      tank A 5000 holds 5000 Merlot
      tank B 5000 holds 5000 Syrah
      blend "House red" of Merlot Syrah  # approved in May
      """)
      == needs_quotes(9)
    expect two_days.run("room 0\ntank A 5000 holds 5000 Merlot #\n") == needs_quotes(7)
  })
}

test "lots with a # in their names are kept apart" with scenarios {
  with_tool(() => {
    result = two_days.run("""
      # Three lots
      room 0  # no grapes yet
      tank A 5000 holds 5000 "Lot # 5"  # by the door
      tank B 5000 holds 4900 "Lot # 6"
      tank C 2000 holds 2000 Lot#7
      tank D 1000  # new
      blend Red of Lot#7 "Lot # 6"  # approved in May
      """)
    expect result.exit_code == 0
    expect result.stdout == """
      There's no work to do.

      The cellar on harvest day, Saturday 2027-09-04
        Tank     Size    Level                Fill  Contents
        A     5,000 L  5,000 L  [##########]  100%  Lot # 5
        B     5,000 L  4,900 L  [######### ]   98%  Lot # 6
        C     2,000 L  2,000 L  [##########]  100%  Lot#7
        D     1,000 L           [          ]        empty, ready for the harvest
        Room for the harvest: 1,000 L, with 0 L needed

      Where every liter went
        Wine     At the start  Sediment  Blending  At the end
        Lot # 5       5,000 L                         5,000 L
        Lot # 6       4,900 L                         4,900 L
        Lot#7         2,000 L                         2,000 L
        Total        11,900 L                        11,900 L

      """
  })
}

fn spells(line: Int, name: Str) -> CommandResult {
  CommandResult {
    exit_code: 2,
    stderr: "transfers: line {line}: put quotes around \"{name}\" if it's one name, "
      + "or else around each name\n",
  }
}

test "a name without its quotes isn't taken for other wines or another tank" with scenarios {
  with_tool(() => {
    expect one_day.run("""
      room 0
      tank A 5000 holds 2500 Cabernet
      tank B 5000 holds 2500 Sauvignon
      blend Red of Merlot Cabernet Sauvignon
      tank C 1000 holds 1000 "cabernet sauvignon"
      tank D 1000 holds 1000 Merlot
      """)
      == spells(9, "cabernet sauvignon")
    expect one_day.run("""
      room 0
      tank A 5000 holds 4700 Merlot
      tank Cuve 300 holds 300 Merlot
      tank "Cuve # 2" 300 holds 300 Merlot
      leave Cuve # 2
      """)
      == spells(10, "Cuve # 2")
  })
}

test "forgotten quotes are reported before a mistake in a later line" with scenarios {
  with_tool(() => {
    result = one_day.run("""
      room 0
      blend Red of Merlot Cabernet Sauvignon
      tank A 1,000 holds 1000 Merlot
      tank B 1000 holds 1000 "Cabernet Sauvignon"
      """)
    expect result == spells(7, "Cabernet Sauvignon")
  })
}

test "words that are quoted, or begin in a comment, spell no longer name" with scenarios {
  with_tool(() => {
    result = one_day.run("""
      room 0
      tank Cuve 1000 holds 1000 Cabernet
      tank "Cuve # 2" 1000 holds 1000 Sauvignon
      tank C 1000 holds 1000 "Cabernet Sauvignon"
      blend Red of "Cabernet" "Sauvignon"
      leave Cuve # next to Cuve # 2
      """)
    expect result.exit_code == 0
    expect result.stdout == """
      There's no work to do.

      The cellar on harvest day, Friday 2027-09-03
        Tank         Size    Level                Fill  Contents
        Cuve      1,000 L  1,000 L  [##########]  100%  Cabernet, left alone
        Cuve # 2  1,000 L  1,000 L  [##########]  100%  Sauvignon
        C         1,000 L  1,000 L  [##########]  100%  Cabernet Sauvignon
        Room for the harvest: 0 L, with 0 L needed

      Where every liter went
        Wine                At the start  Sediment  Blending  At the end
        Cabernet                 1,000 L                         1,000 L
        Sauvignon                1,000 L                         1,000 L
        Cabernet Sauvignon       1,000 L                         1,000 L
        Total                    3,000 L                         3,000 L

      """
  })
}
