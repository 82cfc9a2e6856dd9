import random
import ./cellar { LeftTank }
import ./samples { hire, september }

const settings = "start 2027-09-01\nharvest 2027-09-07\nroom 0\nmin-fill 95%\npump 500\nwashes 2\n"

// The first of these lines is line 7.
fn mistake_in(lines: Str) -> Text {
  _ = parse(settings + lines) catch mistake { return mistake.text() }
  "no mistake"
}

test "every kind of line is read, in any order" {
  cellar = parse("""
    \u{feff}#The east hall
    rack a1 loss 20
    blend "House red" of "merlot 26" Rosé
    tank A1 1001 holds 990 "Merlot 26"  # by the door
    tank "Old vat" 500 min-fill 10% holds 70 ROSÉ\r

    tank B1 300 dirty
    tank B2 300
    closed Sunday 2027-09-02
    room 250 min-tank 300
    start 2027-09-01
    harvest 2027-09-07
    min-fill 95%
    pump 500
    washes 2
    """)
  expect cellar == Cellar {
    tanks: [
      Tank { name: "A1", capacity: 1001, minimum: 951 },
      Tank { name: "Old vat", capacity: 500, minimum: 50 },
      Tank { name: "B1", capacity: 300, minimum: 285 },
      Tank { name: "B2", capacity: 300, minimum: 285 },
    ],
    start: [:on_sediment(1, 970, 20), :filled(2, 70), :dirty(none), :clean],
    wines: ["House red", "merlot 26", "Rosé"],
    blends: [Blend { wine: 0, parts: [1, 2] }],
    workdays: [september(1), september(3), september(4), september(6)],
    harvest_day: september(7),
    room_needed: 250,
    smallest_harvest_tank: 300,
    liters_per_day: 500,
    washes_per_day: 2,
  }
}

test mistake_in {
  ""                                    => `there's no "tank" line`
  "tank"                                => "line 7: expected a tank's name, but the line ends"
  `tank "" 5`                           => `line 7: expected a tank's name, but found ""`
  `tank "A 5`                           => "line 7: a quote isn't closed"
  "tank A 0"                            => `line 7: expected a size in liters from 1 to 1000000000, but found "0"`
  "tank A 1,000"                        => `line 7: expected a size in liters from 1 to 1000000000, but found "1,000"`
  "tank A 1000000001"                   =>
    `line 7: expected a size in liters from 1 to 1000000000, but found "1000000001"`
  "tank A 5 min-fill 101%"              => `line 7: expected a whole percentage from 0% to 100%, but found "101%"`
  "tank A 5 min-fill 50"                => `line 7: expected a whole percentage from 0% to 100%, but found "50"`
  "rak A loss 1"                        => `line 7: expected start, harvest, closed, room, min-fill, pump, washes, tank, hire, rack, leave or blend, but found "rak"`
  "tank A 5 holds 6 Red"                => "line 7: A can't hold more than its 5 liters"
  "tank A 5 holds 5 Lot #5"             => `line 7: expected the end of the line, but found "#5"`
  "tank A 5\ntank a 6"                  => "line 8: there's already a tank a"
  "pump 9"                              => `line 7: "pump" is given twice`
  "closed someday"                      => `line 7: expected a day of the week or a date, but found "someday"`
  "tank A 5\nclosed wednesday"          => "start is on a closed day"
  "tank A 5\nrack B loss 1"             => "line 8: there's no tank B"
  "tank A 5\nrack A 1"                  => `line 8: expected "loss", but found "1"`
  "tank A 5\nrack A loss 1"             => "line 8: A is empty, so it can't be racked"
  "tank A 5 holds 5 Red\nrack A loss 5" => "line 8: the loss has to be less than the 5 liters in A"
  "tank A 5 holds 5 Red\nrack A loss 1\nrack A loss 1" => "line 9: A is racked twice"
  "blend Mix of Red red"                => "line 7: a blend needs two or more different wines"
  "blend Red of Red White"              => "line 7: a blend needs a name of its own"
  "blend Mix of A B\nblend Mix of A C"  => "line 8: there's already a blend Mix"
  "tank A 5 holds 5 Red\nblend Mix of Red Whyte" => "line 8: no tank holds Whyte"
}

const two_wines = "tank A 5 holds 5 M\ntank B 5 holds 5 S\n"

test "a blend can't be a part of itself by way of others" {
  expect mistake_in(two_wines + "blend X of M Y\nblend Y of S X")
    == "line 10: Y can't be a part of itself"
  expect mistake_in(two_wines + "blend X of M Y\nblend Z of S x\nblend Y of Z M\nblend W of X S")
    == "line 11: Y can't be a part of itself"

  // Here the circle goes through a wine that's in a tank.
  expect mistake_in(two_wines + "blend X of M S\nblend M of X S")
    == "line 10: M can't be a part of itself"
}

test "blends may overlap and nest, in any order" {
  lines: List<Text> = ["blend X of M S", "blend Y of X M", "blend Z of X Y"]
  first = each(0..3)
  rotated = lines[first..] + lines[..first]
  expect mistake_in(two_wines + each(rotated, rotated.reversed()).join("\n")) == "no mistake"
}

test "each setting is required" {
  lines = settings.lines()
  left_out = lines[each(0..6)]
  text = lines.filter(line => line != left_out).join("\n") + "\ntank A 5"
  expect parse(text) fails Mistake { line: none, .. }
}

test "there has to be a day to work on" {
  expect parse(settings.replace("09-07", each("09-01", "08-31")) + "tank A 5") fails Mistake {
    message: "harvest has to come after start",
    ..,
  }
}

test "a date has to exist" {
  expect parse(settings.replace("09-07", "09-31") + "tank A 5") fails Mistake { line: some(2), .. }
}

// If bad bytes were replaced, these two wines would get the same name, and could be mixed.
test "a file that isn't UTF-8 is refused" {
  latin1 = concat([settings, "tank A 5 holds 5 Ros", [0xe9], "\ntank B 5 holds 5 Ros", [0xe8]])
  expect parse(latin1) fails Mistake { message: "the file isn't UTF-8 text", .. }
}

test "a comment that ends with a lone carriage return doesn't hide the next line" {
  expect mistake_in("tank A 5 holds 5 Red  # by the door\rrack A loss 1")
    == "line 7: a line has to end with LF or CR LF"
}

test "whatever ends a line, the file is either read in full or refused" {
  lines: List<Text> = [`tank A 5 holds 5 "Red"`, "tank B 5", "rack A loss 1", "closed friday"]
  at = each(1..lines.size)
  before = settings + lines[..at].join("\n") + each("", " # a note", "\n# a note", "\n#")
  after = lines[at..].join("\n")
  ending = each("\r\n", "\r\r\n", "\n\r", "\r", "\u{b}", "\u{c}", "\u{85}", "\u{2028}", "\u{2029}")
  cellar = parse(before + ending + after) catch _ {
    expect not ending.has('\n')
    return
  }

  expect cellar == parse(before + "\n" + after)
}

test "wherever a wine is named, a name with a # in it is either read whole or refused" {
  name = each("Lot", "dirty", "5")
    + each("", " ", "\t", "\u{a0}")
    + each("#", "##")
    + each("", "5", " 5", " # 5")
  line =
    each("tank C 5 holds 5 NAME", "blend NAME of M S", "blend X of NAME M S", "blend X of M S NAME")

  // The part before the # is a wine too, so a name that's cut short isn't refused as unknown.
  var held = two_wines + "tank D 5 holds 5 Lot\ntank E 5 holds 5 dirty\ntank F 5 holds 5 5\n"
  if line.starts_with("blend X") { held += "tank G 5 holds 5 \"{name.replace("\t", " ")}\"\n" }

  is_quoted = each(false, true)
  written = line.replace("NAME", if is_quoted { "\"{name}\"" } else { name })
  cellar = parse(settings + held + written) catch _ {
    expect name.has('\t') or (name.has(' ') and not is_quoted)
    return
  }

  named = if cellar.blends is [blend] {
    blend.parts + [blend.wine]
  } else {
    cellar.start.last_items(1).filter_map(contents => contents.wine())
  }

  expect named.map(wine => cellar.wines[wine]).has(name)
}

test "a comment changes nothing after anything else that may end a line" {
  lines = (
    settings + """
      tank A 5 holds 5 "Red"
      tank B 5 holds 5 White
      tank C 5
      tank D 5 dirty
      tank E 5 min-fill 20%
      rack A loss 1

      blend Rosé of White "Red"
      closed friday
      closed 2027-09-02
      """
  ).replace("room 0", each("room 0", "room 0 min-tank 5"))
  comment = each(" #", "\t# 5", ` # a "note`)
  commented = lines.lines().map(line => if line.ends_with("White") { line } else { line + comment })
  expect parse(commented.join("\n")) == parse(lines)
}

test "offers are kept apart from the cellar's own tanks, in the file's order" {
  cellar = parse(
    """
      hire "Big one" 8000 min-fill 20% from 2027-09-06 price 0
      tank A 5
      closed 2027-09-06
      hire H1 5001 from 2027-09-01 until 2027-09-06 price 400  # It comes by truck.

      """
      + settings
  )
  expect cellar.tanks.map(tank => tank.name) == ["A"]
  expect cellar.offers == [
    Tank { name: "Big one", capacity: 8000, minimum: 1600, hire: hire(6, none) },
    Tank { name: "H1", capacity: 5001, minimum: 4751, hire: hire(1, 6, 400) },
  ]
}

// The offer is line 8.
fn mistake_in_offer(rest: Str) -> Text { mistake_in("tank A 5 holds 5 Red\nhire {rest}") }

const outside_dates = "line 8: a hire's dates have to be from start to the day before harvest"

test mistake_in_offer {
  "H 5 from 2027-09-03 until 2027-09-03 price 0" => "no mistake"
  "H 5 from 2027-08-31 price 1"                  => outside_dates
  "H 5 from 2027-09-07 price 1"                  => outside_dates
  "H 5 from 2027-08-31 until 2027-09-03 price 1" => outside_dates
  "H 5 from 2027-09-03 until 2027-09-07 price 1" => outside_dates
  "H 5 from 2027-09-03 until 2027-09-02 price 1" => `line 8: "until" can't be before "from"`
  "H 5 until 2027-09-03 price 1"                 => `line 8: expected "from", but found "until"`
  "H 5 dirty from 2027-09-03 price 1"            => `line 8: expected "from", but found "dirty"`
  "H 5 from 2027-09-03"                          => `line 8: expected "price", but the line ends`
  "H 5 from 2027-09-03 price -1"                 => `line 8: expected a price from 0 to 1000000000, but found "-1"`
  "H 0 from 2027-09-03 price 1"                  => `line 8: expected a size in liters from 1 to 1000000000, but found "0"`
  "a 5 from 2027-09-03 price 1"                  => "line 8: there's already a tank a"
  "H 5 from 2027-09-03 price 1\ntank h 5"        => "line 8: there's already a tank H"
  "H 5 from 2027-09-03 price 1\nhire h 6 from 2027-09-03 price 1" => "line 9: there's already an offer h"
  "H 5 from 2027-09-03 price 1\nrack h loss 0"   => "line 9: H is for hire, so it can't be racked"
}

test "tanks that are left alone are kept apart, in the order of their own lines" {
  cellar = parse(
    settings + """
      leave "old VAT"  # It's sold.
      tank A 100 dirty
      tank B 200
      tank "Old vat" 300 min-fill 10% holds 30 Red
      leave A
      """
  )
  expect cellar.tanks.map(tank => tank.name) == ["B"] and cellar.start == [:clean]
  expect cellar.left_alone == [
    LeftTank {
      position: 0,
      tank: Tank { name: "A", capacity: 100, minimum: 95 },
      contents: :dirty(none),
    },
    LeftTank {
      position: 2,
      tank: Tank { name: "Old vat", capacity: 300, minimum: 30 },
      contents: :filled(0, 30),
    },
  ]
}

// The first `leave` is line 8.
fn mistake_in_leave(rest: Str) -> Text {
  mistake_in("tank A 5\nleave {rest}\ntank B 5\nhire H 5 from 2027-09-03 price 1")
}

test mistake_in_leave {
  "a\nleave b"          => "no mistake"
  ""                    => "line 8: expected a tank's name, but the line ends"
  "A B"                 => `line 8: expected the end of the line, but found "B"`
  "Z"                   => "line 8: there's no tank Z"
  "h"                   => "line 8: H is for hire, so it can't be left alone"
  "B\nleave A\nleave b" => "line 10: B is already left alone"
  "H\ntank H 5"         => "line 11: there's already a tank H"
  "A\nrack A loss 1"    => "line 9: A is empty, so it can't be racked"
}

// Each of these words is a tank and a wine.
const short_names = "tank a 5 holds 5 a\ntank b 5 holds 5 b\ntank é 5 holds 5 é\n"

fn some_words(edit rng: random.Rng, choices: [Str], most: Size) -> List<Text> {
  List.filled_by(rng.between(2, most), _ => "{choices[rng.below(choices.size)]}")
}

test "a line is refused just when its bare words spell a longer name, wherever that's given" {
  var rng = random.new(1), refused = 0, accepted = 0
  (opening, naming) = each(
    ("blend X of", "tank C 5 holds 5 NAME"),
    ("blend X of", `blend NAME of "a" "b"`),
    ("leave", "tank NAME 5"),
    ("leave", "hire NAME 5 from 2027-09-03 price 1"),
  )
  for _ in 0..2000 {
    name = some_words(edit rng, ["a", "b", "é", "#"], 3)
    written = some_words(edit rng, ["a", "b", "é", "#", `"a"`, `"b"`], 5)
    line = "{opening} {written.join(if rng.chance(0.5) { " " } else { " \t " })}"
    is_first = rng.chance(0.5)
    file = short_names + if is_first { "{line}\n{naming}" } else { "{naming}\n{line}" }
    given = unicode.upper(name.join(" ".repeat(rng.between(1, 2))))
    mistake = mistake_in(file.replace("NAME", "\"{given}\""))

    (before, after) = " {written.join(" ")} ".cut_text(" {name.join(" ")} ")
    if after is not none and not before.has('#') and name[0] != "#" {
      wanted = "line {if is_first { 10 } else { 11 }}: put quotes around"
      expect (file, given, mistake.starts_with(wanted)) == (file, given, true)
      refused += 1
    } else {
      expect (file, given, mistake) == (file, given, mistake_in(file.replace("NAME", "Other")))
      if mistake == "no mistake" { accepted += 1 }
    }
  }

  expect refused > 20 and accepted > 100
}

// The blend is line 7, and a later line names the wine "a b".
fn mistake_in_parts(parts: Str) -> Text {
  mistake_in("blend X of {parts}\n" + short_names + `tank C 5 holds 5 "a b"`)
}

const spells_a_b = `line 7: put quotes around "a b" if it's one name, or else around each name`

test mistake_in_parts {
  "a b"               => spells_a_b
  "a b X"             => spells_a_b
  `a b "é" # a note`  => spells_a_b
  "a b # a note"      => "line 7: put quotes around a wine's name if a # comes next"
  `a b ""`            => `line 7: expected a wine's name, but found ""`
  "a\nblend Y of a b" => "line 7: a blend needs two or more different wines"
}
