// Reads the cellar master's file, whose lines may come in any order. README.md gives the format.
import graph
import time
import unicode
import ./cellar { Blend, Cellar, Contents, Hire, Liters, Tank, TankId, WineId }
import ./quotes { Mention }
import ./words { Mistake, Percent, Words }

// How both a `tank` line and a `hire` line begin.
data Vessel { name: Text, capacity: Liters, min_fill: Percent? }

data TankLine { vessel: Vessel, contents: Contents }
data OfferLine { line: Int, vessel: Vessel, hire: Hire }
data RackLine { line: Int, tank: Text, loss: Liters }
data LeaveLine { line: Int, tank: Text }

// What's been read so far. Its maps are keyed by unicode.name_key, so that case doesn't matter.
data Draft {
  tanks: Map<Text, TankLine> = Map(),
  offers: Map<Text, OfferLine> = Map(),
  wine_ids: Map<Text, WineId> = Map(),
  wines: List<Text> = [],
  racks: List<RackLine> = [],
  leaves: List<LeaveLine> = [],
  blends: List<(Int, Blend)> = [],  // Each has its line.
  mentions: List<Mention> = [],
  closed_dates: Set<time.Date> = Set(),
  closed_weekdays: Set<Int> = Set(),
  settings_given: Set<Text> = Set(),
  start: time.Date? = none,
  harvest: time.Date? = none,
  room: Liters? = none,
  smallest_harvest_tank: Liters = 0,
  min_fill: Percent? = none,
  pump: Liters? = none,
  washes: Size? = none,
}

const weekdays: List<Text> = [
  "monday", "tuesday", "wednesday", "thursday", "friday", "saturday", "sunday",
]

pub fn parse(bytes: [u8]) -> Cellar {
  text = bytes.utf8() else fail Mistake { line: none, message: "the file isn't UTF-8 text" }
  lines = text.trim_prefix("\u{feff}").lines()

  // It reads on after a mistake, since a later name may show that it's only for want of quotes.
  var draft = Draft {}, first_mistake: Mistake? = none
  for index, line in lines {
    draft.read_line(index + 1, line) catch mistake {
      if first_mistake is none { first_mistake = mistake }
    }
  }

  last_line = first_mistake?.line else lines.size
  draft.mentions.retain(mention => mention.words.line <= last_line)
  quotes.check(draft.mentions, draft.wines, draft.vessel_names())
  if first_mistake is some(mistake) { fail mistake }
  draft.into_cellar()
}

fn Draft.read_line(edit self, line: Int, text: Str) {
  var words = Words(line, text)
  if words.is_done() { return }
  keyword = words.next("a keyword")
  match keyword {
    "tank" => @read_tank(edit words)
    "hire" => @read_offer(edit words)
    "rack" => {
      tank = words.name("a tank's name")
      words.keyword("loss")
      @racks.push(RackLine { line: words.line, tank, loss: words.number("a loss in liters", 0) })
    }
    "leave" => {
      @mentions.push(Mention { subject: :tank, words })
      @leaves.push(LeaveLine { line: words.line, tank: words.name("a tank's name") })
    }
    "blend" => @read_blend(edit words)
    "closed" => @read_closed(edit words)
    else => @read_setting(keyword, edit words)
  }

  words.finish()
}

fn Draft.read_setting(edit self, keyword: Str, edit words: Words) {
  if @settings_given.has(keyword) { fail words.mistake("\"{keyword}\" is given twice") }
  @settings_given.add(keyword)
  match keyword {
    "start" => @start = words.date()
    "harvest" => @harvest = words.date()
    "min-fill" => @min_fill = words.percent()
    "pump" => @pump = words.number("liters a day", 1)
    "washes" => @washes = words.number("washes a day", 1)
    "room" => {
      @room = words.number("liters of room", 0)
      if words.accept("min-tank") { @smallest_harvest_tank = words.number("a size in liters", 1) }
    }
    else => fail words.unexpected(
      "start, harvest, closed, room, min-fill, pump, washes, tank, hire, rack, leave or blend",
      keyword,
    )
  }
}

// `earlier` has the lines of the same kind, whose names it mustn't repeat.
fn read_vessel<Line>(edit words: Words, kind: Str, earlier: Map<Text, Line>) -> Vessel {
  name = words.name("a tank's name")
  if earlier.has(unicode.name_key(name)) { fail words.mistake("there's already {kind} {name}") }

  capacity = words.number("a size in liters", 1)
  min_fill: Percent? = if words.accept("min-fill") { words.percent() } else { none }
  Vessel { name, capacity, min_fill }
}

fn Vessel.key(self) -> Text { unicode.name_key(@name) }

fn Draft.read_tank(edit self, edit words: Words) {
  vessel = read_vessel(edit words, "a tank", @tanks)
  var contents = Contents.clean
  if words.accept("dirty") {
    contents = :dirty(none)
  } else if words.accept("holds") {
    liters = words.number("liters of wine", 1)
    if liters > vessel.capacity {
      fail words.mistake("{vessel.name} can't hold more than its {vessel.capacity} liters")
    }

    contents = :filled(@wine_id(quotes.read_wine(edit words)), liters)
  }

  @tanks[vessel.key()] = TankLine { vessel, contents }
}

fn Draft.read_offer(edit self, edit words: Words) {
  vessel = read_vessel(edit words, "an offer", @offers)
  words.keyword("from")
  from = words.date()
  until: time.Date? = if words.accept("until") { words.date() } else { none }
  if until is some(last) and last < from {
    fail words.mistake("\"until\" can't be before \"from\"")
  }

  words.keyword("price")
  hire = Hire { from, until, price: words.number("a price", 0) }
  @offers[vessel.key()] = OfferLine { line: words.line, vessel, hire }
}

fn Draft.read_blend(edit self, edit words: Words) {
  wine = @wine_id(quotes.read_wine(edit words, "the blend's name"))
  if @blends.any(((_, blend)) => blend.wine == wine) {
    fail words.mistake("there's already a blend {@wines[wine]}")
  }

  words.keyword("of")
  @mentions.push(Mention { subject: :wines, words })
  var parts = List<WineId>()
  while not words.is_done() { parts.push_unique(@wine_id(quotes.read_wine(edit words))) }

  if parts.size < 2 {
    fail words.mistake("a blend needs two or more different wines")
  }

  if parts.has(wine) { fail words.mistake("a blend needs a name of its own") }
  @blends.push((words.line, Blend { wine, parts }))
}

fn Draft.read_closed(edit self, edit words: Words) {
  wanted = "a day of the week or a date"
  loop {
    word = words.next(wanted)
    if weekdays.find(word.lower_ascii()) is some(index) {
      @closed_weekdays.add(index + 1)
    } else {
      @closed_dates.add(time.Date.parse(word) else fail words.unexpected(wanted, word))
    }

    if words.is_done() { return }
  }
}

fn Draft.wine_id(edit self, name: Str) -> WineId {
  id = @wine_ids.get_or_insert(unicode.name_key(name), @wines.size)
  if id == @wines.size { @wines.push(name) }
  id
}

fn Draft.vessel_names(self) -> List<Text> {
  @tanks.map((_, tank) => tank.vessel.name) + @offers.map((_, offer) => offer.vessel.name)
}

fn missing(keyword: Str) -> Mistake {
  Mistake { line: none, message: "there's no \"{keyword}\" line" }
}

fn Draft.into_cellar(edit self) -> Cellar {
  if @tanks.is_empty() { fail missing("tank") }
  @check_blend_parts()
  @check_blend_nesting()
  for rack in copy @racks { @mark_sediment(rack) }
  left = @tanks_left_alone()

  min_fill = @min_fill else fail missing("min-fill")
  harvest_day = @harvest else fail missing("harvest")
  start = @start else fail missing("start")
  Cellar {
    tanks: @tanks.map((_, tank) => tank.vessel.tank(min_fill)),
    start: @tanks.map((_, tank) => tank.contents),
    wines: @wines,
    blends: @blends.map(((_, blend)) => blend),
    workdays: @workdays(start, harvest_day),
    harvest_day,
    room_needed: @room else fail missing("room"),
    smallest_harvest_tank: @smallest_harvest_tank,
    liters_per_day: @pump else fail missing("pump"),
    washes_per_day: @washes else fail missing("washes"),
    offers: @offers.values().map(offer => @offered_tank(offer, min_fill, start, harvest_day)),
  }.leaving(left)
}

fn Draft.offered_tank(
  self,
  offer: OfferLine,
  min_fill: Percent,
  start: time.Date,
  harvest: time.Date,
) -> Tank {
  OfferLine { line, vessel, hire } = offer
  if @tanks.has(vessel.key()) {
    fail Mistake { line, message: "there's already a tank {vessel.name}" }
  }

  if hire.from < start or (hire.until else hire.from) >= harvest {
    fail Mistake { line, message: "a hire's dates have to be from start to the day before harvest" }
  }

  Tank { ..vessel.tank(min_fill), hire }
}

fn Vessel.tank(self, usual_min_fill: Percent) -> Tank {
  minimum = minimum_liters(@capacity, @min_fill else usual_min_fill)
  Tank { name: @name, capacity: @capacity, minimum }
}

fn minimum_liters(capacity: Liters, min_fill: Percent) -> Liters {
  claim every level: Liters { (level >= result) == (level * 100 >= capacity * min_fill) }

  (capacity * min_fill).ceil_div(100)
}

// A part that's in no tank and isn't a blend is most likely misspelled.
fn Draft.check_blend_parts(self) {
  var known = Set.of(@tanks.filter_map((_, tank) => tank.contents.wine()))
  for (_, blend) in @blends { known.add(blend.wine) }
  for (line, blend) in @blends {
    for part in blend.parts {
      if not known.has(part) {
        fail Mistake { line, message: "no tank holds {@wines[part]}" }
      }
    }
  }
}

// If blends could go round in a circle, one wine could be turned into another and back again.
fn Draft.check_blend_nesting(self) {
  var parts = List.filled(@wines.size, List<WineId>())
  for (line, blend) in @blends {
    parts[blend.wine] = blend.parts
    if graph.reachable(blend.parts, wine => parts[wine]).has(blend.wine) {
      fail Mistake { line, message: "{@wines[blend.wine]} can't be a part of itself" }
    }
  }
}

// Finds the tank that a line asks to have `treated`, such as "racked". An offer won't do.
fn Draft.own_tank(self, line: Int, name: Str, treated: Str) -> TankId {
  key = unicode.name_key(name)
  if @tanks.position(key) is some(id) { return id }
  offer = @offers.get(key) else fail Mistake { line, message: "there's no tank {name}" }
  fail Mistake { line, message: "{offer.vessel.name} is for hire, so it can't be {treated}" }
}

fn Draft.mark_sediment(edit self, rack: RackLine) {
  line = rack.line
  id = @own_tank(line, rack.tank, "racked")
  edit tank = @tanks.value_at(id)
  name = tank.vessel.name
  if tank.contents.needs_racking() { fail Mistake { line, message: "{name} is racked twice" } }

  :filled(wine, liters) = tank.contents
    else fail Mistake { line, message: "{name} is empty, so it can't be racked" }
  if rack.loss >= liters {
    fail Mistake { line, message: "the loss has to be less than the {liters} liters in {name}" }
  }

  tank.contents = :on_sediment(wine, liters - rack.loss, rack.loss)
}

fn Draft.tanks_left_alone(self) -> Set<TankId> {
  claim if succeeds {
    every id: TankId {
      result.has(id) == any leave in @leaves { @tanks.position(unicode.name_key(leave.tank)) == id }
    }
  }

  var left = Set<TankId>()
  for LeaveLine { line, tank } in @leaves {
    id = @own_tank(line, tank, "left alone")
    if not left.add(id) {
      fail Mistake { line, message: "{@tanks.value_at(id).vessel.name} is already left alone" }
    }
  }

  left
}

fn Draft.is_open(self, date: time.Date) -> Bool {
  not @closed_dates.has(date) and not @closed_weekdays.has(date.weekday())
}

fn Draft.workdays(self, start: time.Date, harvest: time.Date) -> List<time.Date> {
  claim if succeeds {
    every date: time.Date {
      result.has(date)
        == (start <= date < harvest
          and not @closed_dates.has(date)
          and not @closed_weekdays.has(date.weekday()))
    }
  }

  // The first night follows a day of work, and no date comes twice, which would double its limits.
  claim if succeeds {
    result.first() == start and every at in 1..result.size { result[at - 1] < result[at] }
  }

  if harvest <= start {
    fail Mistake { line: none, message: "harvest has to come after start" }
  }

  if not @is_open(start) {
    fail Mistake { line: none, message: "start is on a closed day" }
  }

  start.through(harvest).filter(date => date < harvest and @is_open(date))
}
