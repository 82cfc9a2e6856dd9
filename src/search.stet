// A beam search for a plan. It keeps the most promising states after each move, and if that leads
// nowhere, starts again with a wider beam. It may miss a plan, and what it finds is only a
// proposal.
import ./cellar { Cellar, Contents }
import ./moves { Breadth, Choices, DirtyTanks }
import ./pool { transfer_steps }
import ./progress { Progress }
import ./steps { Pump, Step, liters_pumped }
import ./timetable { Timetable }
import ./washing { WashQueue }

pub data Proposal { days: List<List<Step>>, cost: Int }

// `closest` is the state that came nearest to being ready.
pub type Outcome = found(Proposal) | stuck(closest: List<Contents>)

// Costs are in liters pumped. These weights make progress count for more than saving work.
const racking_weight = 64
const room_weight = 32
const underfill_weight = 48
const return_weight = 48
const blending_weight = 24

data Pass { width: Size, breadth: Breadth, patience: Int }  // It ends after that many idle moves.

const passes: List<Pass> = [
  Pass { width: 1, breadth: :narrow, patience: 8 },
  Pass { width: 4, breadth: :narrow, patience: 8 },
  Pass { width: 8, breadth: :wide, patience: 8 },
  Pass { width: 32, breadth: :wide, patience: 10 },
  Pass { width: 128, breadth: :wide, patience: 12 },
  Pass { width: 1024, breadth: :wide, patience: 16 },
]

// This bounds the memory of each lane, in a cellar that has millions of moves.
const candidates_kept = 30_000

// Once there's a plan, wider beams than this aren't worth waiting for.
const widest_for_polish = 32

// A plan that needs one blend shouldn't make others just because they're a shortcut. But sometimes
// it's too late to blend by the time that the search is stuck.
type Blending = when_stuck | freely

// Each lane has a beam of its own, so that a job can get worse before it gets better.
type Lane =
  | first_night  // Some tank has been underfilled since the start.
  | settled      // Every tank could be left overnight.
  | job_begun    // One move has been made since the cellar was settled.
  | job_continued
  | loan_begun  // These two would be settled, but a hired tank that goes back has wine in it.
  | loan_continued

data Node {
  contents: List<Contents>,
  progress: Progress,
  lane: Lane,
  jobs: List<Frozen<List<Step>>> = [],
  open_job: List<Step> = [],  // The steps since the cellar was last settled.
  timetable: Timetable,
  wash_queue: WashQueue,
  cost: Int = 0,
}

// `booked` has all of the node's jobs, including the open one.
fn Node.queue_washes(edit self, cellar: Cellar, booked: Timetable) {
  @wash_queue = WashQueue(cellar, @contents, booked)
  @progress.late_room = @wash_queue.late_room
}

// A move from a node. Only the few that join the beam are made into nodes themselves.
data Candidate { parent: Size, move: List<Step>, progress: Progress, cost: Int, score: Int }

type Search {
  cellar: read Cellar,
  tank_cost: Int,  // What an average tank holds.
  largest_tank: Int,
  effort: Int,  // It counts work and not time, so that the same file always gives the same plan.
  closest: Node,
  seen_layouts: Set<u64> = Set(),
  seen_outlooks: Set<u64> = Set(),
}

pub fn run(cellar: Cellar, effort: Int) -> Outcome {
  timetable = Timetable(cellar)
  wash_queue = WashQueue(cellar, cellar.start, timetable)
  progress = Progress { ..Progress(cellar, cellar.start), late_room: wash_queue.late_room }
  lane: Lane = if progress.underfilled_tanks > 0 { :first_night } else { :settled }
  root = Node { contents: cellar.start, progress, lane, timetable, wash_queue }
  tank_cost = cellar.tanks.sum(tank => Int(tank.capacity)) / max(cellar.tanks.size, 1) + 1
  largest_tank = cellar.tanks.map(tank => tank.capacity).max() else 0
  var search = Search { cellar, tank_cost, largest_tank, effort, closest: root }
  var best: Proposal? = none

  for pass in passes {
    if best is not none and pass.width > widest_for_polish { break }
    var attempt = search.run_pass(root, pass, :when_stuck)

    // When washes are short, the many ways to fill dirty tanks can crowd out a plan that needs
    // none.
    if attempt is none and pass.breadth is :narrow and search.closest.wash_queue.is_full() {
      attempt = search.run_pass(root, pass, :when_stuck, :left_empty)
    }

    if attempt is none and not cellar.blends.is_empty() {
      attempt = search.run_pass(root, pass, :freely)
    }

    found = attempt else continue
    if best is none { search.effort = min(search.effort, effort / 4) }
    if best is not some(earlier) or found.cost < earlier.cost { best = found }
  }

  if best is some(proposal) { :found(proposal) } else { :stuck(search.closest.contents) }
}

fn Search.run_pass(
  edit self,
  root: Node,
  pass: Pass,
  blending: Blending,
  dirty_tanks: DirtyTanks = :usable,
) -> Proposal? {
  var beam = @start_from(root), leader = copy root, idle_moves = 0, may_blend = blending is :freely
  loop {
    finished = beam.filter_map(node => @finish(node))
    if finished.min_by(proposal => proposal.cost) is some(cheapest) { return cheapest }
    if @effort <= 0 { return none }
    if beam.is_empty() or idle_moves == pass.patience {
      if may_blend or @cellar.blends.is_empty() { return none }
      beam = @start_from(leader)
      idle_moves = 0
      may_blend = true
    }

    beam = @advance(beam, pass, may_blend, dirty_tanks)
    idle_moves += 1
    for node in beam {
      if node.lane is :job_begun | :job_continued or @standing(node) >= @standing(leader) {
        continue
      }

      leader = node
      idle_moves = 0
      may_blend = blending is :freely
      if @standing(leader) < @standing(@closest) { @closest = leader }
    }
  }
}

fn Search.start_from(edit self, node: Node) -> List<Node> {
  @seen_layouts = Set.of([node.progress.layout])
  @seen_outlooks = Set.of([node.progress.outlook()])
  [node]
}

// The lower it is, the nearer the node is to a plan.
fn Search.standing(self, node: Node) -> (Bool, Int) {
  (node.lane is :first_night, @work_left(node.progress, node.lane))
}

fn Search.work_left(self, progress: Progress, lane: Lane) -> Int {
  // Until the first night is safe, the pump can't be spared for anything else.
  if lane is :first_night {
    return racking_weight * (progress.underfilled_tanks * @tank_cost + progress.liters_to_settle)
  }

  racking_weight * (progress.unracked_liters + progress.unracked_tanks * @step_cost())
    + @room_cost(progress.room_missing(@cellar))
    + underfill_weight * (progress.liters_to_settle + progress.underfilled_tanks * @step_cost())
    + return_weight * progress.liters_to_return
}

// Room comes in whole tanks, so even the last liter of it is worth emptying the largest for.
fn Search.room_cost(self, missing: Int) -> Int {
  if missing == 0 { 0 } else { room_weight * missing + 2 * @largest_tank }
}

// Laying a hose or washing a tank is work too, however little is pumped.
fn Search.step_cost(self) -> Int { @tank_cost.ceil_div(10) }

fn next_lane(lane: Lane, progress: Progress) -> Lane {
  if progress.underfilled_tanks == 0 {
    if progress.loaned_tanks == 0 { return :settled }
    return if lane is :settled { :loan_begun } else { :loan_continued }
  }

  match lane {
    :first_night => :first_night
    :settled | :loan_begun | :loan_continued => :job_begun
    :job_begun | :job_continued => :job_continued
  }
}

fn Search.advance(
  edit self,
  beam: [Node],
  pass: Pass,
  may_blend: Bool,
  dirty_tanks: DirtyTanks,
) -> List<Node> {
  var lanes = List.filled(Lane.all.size, List<Candidate>()), effort = @effort
  for parent, node in beam {
    if effort <= 0 { break }
    var scratch = copy node.contents
    var choices = Choices { breadth: pass.breadth, may_blend, dirty_tanks }
    if pass.breadth is :narrow and node.lane is :job_begun | :job_continued {
      choices.focus = node.open_job.flat_map(step => step.tanks())
    }

    moves.for_each(@cellar, node.contents, choices, edit effort, move => {
      candidate = @judge(parent, node, edit scratch, move) else return
      edit candidates = lanes[Int(next_lane(node.lane, candidate.progress))]
      candidates.push(candidate)
      if candidates.size == 2 * candidates_kept { keep_best(edit candidates) }
    })
  }

  @effort = effort
  var next = List<Node>()
  for edit candidates in lanes {
    keep_best(edit candidates)
    next.append(@select(beam, candidates, pass.width))
  }

  next
}

fn keep_best(edit candidates: List<Candidate>) {
  candidates.sort_by_int(candidate => candidate.score)
  candidates.truncate(candidates_kept)
}

// Returns none if the move leads nowhere new, or is too long for a day and can't be spread out.
fn Search.judge(
  self,
  parent: Size,
  node: Node,
  edit scratch: [Contents],
  move: [Step],
) -> Candidate? {
  progress = try_move(@cellar, node, edit scratch, move)
  if @seen_layouts.has(progress.layout) { return none }

  liters = liters_pumped(move)
  least_to_come = progress.liters_to_settle.ceil_div(2)  // One pump can settle two tanks at most.
  is_too_long = liters_pumped(node.open_job) + liters + least_to_come > @cellar.liters_per_day
  if is_too_long and not (progress.underfilled_tanks == 0 and @may_take_days(node, move)) {
    return none
  }

  blended = liters_blended(node.contents, move)
  cost = node.cost + liters + move.size * @step_cost() + blending_weight * blended
  score = cost + @work_left(progress, next_lane(node.lane, progress))
  Candidate { parent, move, progress, cost, score }
}

// A tank with a low minimum can be emptied over several days. It gives no room until the last of
// them, so they have to be judged as one move. Racking needs no such help, since each liter counts.
fn Search.may_take_days(self, node: Node, move: [Step]) -> Bool {
  node.lane is :settled | :loan_begun | :loan_continued and move.all(step => {
    :pump(pump) = step else return true
    @cellar.tanks[pump.source].minimum <= @cellar.liters_per_day
      and not node.contents[pump.source].needs_racking()
  })
}

// The liters that become a blend. A move that blends has no other pump.
fn liters_blended(contents: [Contents], move: [Step]) -> Int {
  move.sum(step => {
    :pump(pump) = step else return 0
    mix = pump.blend else return 0
    (if contents[pump.source].wine() == mix { 0 } else { Int(pump.liters) })
      + (if contents[pump.target].wine() == mix { 0 } else { contents[pump.target].level() })
  })
}

fn make_move(cellar: Cellar, edit contents: [Contents], move: [Step]) {
  for step in move {
    steps.apply(cellar, edit contents, step) catch _ { panic("a move only has allowed steps") }
  }
}

// `scratch` is a copy of the node's contents, and is left as it was.
fn try_move(cellar: Cellar, node: Node, edit scratch: [Contents], move: [Step]) -> Progress {
  make_move(cellar, edit scratch, move)
  var progress = node.progress
  progress.late_room = node.wash_queue.late_room_after(cellar, move, node.contents, scratch)
  for step in move {
    :pump(pump) = step else continue  // A move only washes and drains the tanks that it pumps.
    for id in [pump.source, pump.target] {
      if scratch[id] == node.contents[id] { continue }
      progress.change(cellar, id, node.contents[id], scratch[id])
      scratch[id] = node.contents[id]
    }
  }

  progress
}

// Picks the best candidates, but those with a new outlook first. Otherwise, when no move makes
// progress, the beam would fill with small shuffles that change nothing that matters.
fn Search.select(edit self, beam: [Node], candidates: [Candidate], width: Size) -> List<Node> {
  var chosen = List<Node>()
  for must_be_new in [true, false] {
    for candidate in candidates {
      if chosen.size == width { return chosen }
      if must_be_new == @seen_outlooks.has(candidate.progress.outlook()) { continue }
      if @seen_layouts.has(candidate.progress.layout) { continue }
      chosen.push(@make_node(beam[candidate.parent], candidate) else continue)
      @seen_layouts.add(candidate.progress.layout)
      @seen_outlooks.add(candidate.progress.outlook())
    }
  }

  chosen
}

// Returns none if there's no day for the job.
fn Search.make_node(edit self, parent: Node, candidate: Candidate) -> Node? {
  @effort -= 20 + parent.contents.size + parent.jobs.size
  if liters_pumped(candidate.move) > @cellar.liters_per_day {
    return @spread_over_days(parent, candidate)
  }

  job = parent.open_job + candidate.move
  var timetable = copy parent.timetable
  _ = try timetable.book(@cellar, job)

  var node = Node {
    ..parent,
    progress: candidate.progress,
    lane: next_lane(parent.lane, candidate.progress),
    open_job: job,
    cost: candidate.cost,
  }

  make_move(@cellar, edit node.contents, candidate.move)
  node.queue_washes(@cellar, timetable)
  if node.lane is :settled | :loan_begun | :loan_continued {
    node.timetable = timetable
    node.jobs.push(Frozen.of(replace(edit node.open_job, [])))
  }

  node
}

// Cuts each pump into jobs of a day or less. Returns none if one of them would leave a tank
// underfilled, or if there's no day for it.
fn Search.spread_over_days(edit self, parent: Node, candidate: Candidate) -> Node? {
  lane = next_lane(parent.lane, candidate.progress)
  var node = Node { ..parent, progress: candidate.progress, lane, cost: candidate.cost }
  daily = @cellar.liters_per_day
  for step in candidate.move {
    :pump(pump) = step else continue
    var left = pump.liters
    while left > 0 {
      @effort -= 20 + node.jobs.size
      surplus = @cellar.tanks[pump.source].surplus(node.contents[pump.source])
      liters = if left <= daily { left } else { min(daily, surplus) }
      if liters == 0 or @effort <= 0 { return none }

      job = transfer_steps(node.contents, [Pump { ..pump, liters }])
      make_move(@cellar, edit node.contents, job)
      if not step.tanks().all(id => @cellar.tanks[id].keeps(node.contents[id])) { return none }
      _ = try node.timetable.book(@cellar, job)
      node.jobs.push(Frozen.of(job))
      left -= liters
    }
  }

  node.queue_washes(@cellar, node.timetable)
  node
}

// Washes the empty tanks. Returns none if that wouldn't be enough.
fn Search.finish(self, node: Node) -> Proposal? {
  if not node.progress.is_done(@cellar) { return none }
  days = timetable.lay_out_and_wash(@cellar, node.jobs.map(job => copy job[..]), node.contents)
    else panic("these jobs were booked before")
  Proposal { days, cost: node.cost }
}
