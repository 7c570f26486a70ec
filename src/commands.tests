// Plays random rehearsals against the plain model, and compares all that an officer reads.
import ./model { Answer, Figures, Model, Place, TypedLeg, Verdict, meters }
import ./random_ships { random_ship }
import ./samples { bothnia_file }
import ./ship_file { ShipFile }

// The value after `key=` in a reply.
fn field(reply: Str, key: Str) -> Text {
  reply.words().filter_map(word => word.strip_prefix("{key}=")).first()
    else panic("there's no {key} in {reply}")
}

fn number(reply: Str, key: Str) -> F64 {
  field(reply, key).to_float() else panic("{key} isn't a number in {reply}")
}

// The program counts moments in whole gram-millimeters, and the model in floats.
const noise = 0.000_001

fn expect_nearest_millimeter(reply: Str, key: Str, exact: F64) {
  expect (number(reply, key) - exact).abs() <= 0.0005 + noise
}

fn expect_gm(reply: Str, figures: Figures) {
  expect -noise <= figures.gm() - number(reply, "gm") <= 0.001 + noise
}

// The lean is rounded away from upright twice: its tangent to a millionth, which adds less than
// 0.000058 degrees, and then the angle to a hundredth.
fn expect_lean(reply: Str, figures: Figures) {
  if figures.gm() <= 0.0 {
    expect field(reply, "lean") == "unstable"
  } else {
    side = if figures.lean() < 0.0 { -1.0 } else { 1.0 }
    expect -noise <= side * (number(reply, "lean") - figures.lean()) <= 0.010_058
  }
}

// The program's GM is within 14 gram-millimeters of the model's, which on the lightest ship here is
// 0.05 nanometers. Her dip is divided by her GM, so the less she has, the more that counts.
fn expect_clearance(reply: Str, key: Str, exact: F64, figures: Figures) {
  if figures.is_steady {
    slack = noise + figures.dip * 0.000_000_000_05 / figures.gm()
    expect -slack <= exact - number(reply, key) <= 0.001 + slack
  } else {
    expect field(reply, key) == "unstable"
  }
}

type Lots = Int where 1 <= it <= 12
type FewCycles = Int where 0 <= it <= 2  // 0 is a transfer.

type FewSeconds = Int where 1 <= it <= 20

// Every ship here has a pump that heels her, so that route is drawn as often as all the others.
type DrawnOrder =
  | between(from: Place, to: Place, Lots, FewCycles)
  | heel(to_port: Bool, Lots, FewCycles)

type Draft = order(DrawnOrder) | wait(FewSeconds)
type Drafts = List<Draft> where 1 <= it.size <= 9

type Step =
  | orders([DrawnOrder; 2])        // Two are tried, since most are refused.
  | drain(from: Place, to: Place)  // until one is empty or the other is full
  | sensor(Place, has_failed: Bool)
  | wait(u8)
  | run(Drafts)
  | finish  // the order, or the current leg
  | skip
  | stop
  | reset

// `lot` is the liters that amounts are counted in.
type Pair { rehearsal: Rehearsal, model: Model, lot: Size, now: Size = 0 }

fn Pair.new(file: ShipFile, lot: Size) -> Pair {
  Pair { rehearsal: Rehearsal(file.to_ship()), model: Model(file), lot }
}

fn Pair.ask(edit self, line: Str) -> Text { carry_out(edit @rehearsal, protocol.parse(line), @now) }

fn Pair.line(self, leg: TypedLeg) -> Text {
  match leg {
    :order(from, to, liters, cycles) => {
      words = "{@model.name(from)} {@model.name(to)} {liters}"
      if cycles == 0 { "TRANSFER {words}" } else { "ROCK {words} {cycles}" }
    }
    :wait(seconds) => "WAIT {seconds}"
  }
}

fn Pair.order(edit self, typed: TypedLeg) {
  :order(from, to, liters, cycles) = typed else panic("WAIT isn't a command")
  reply = @ask(@line(typed))
  answer = @model.order(from, to, liters, cycles)
  @expect_answer(reply, answer)
}

fn Pair.expect_answer(self, reply: Str, answer: Answer) {
  match answer {
    :exactly(expected) => expect reply == expected
    :unsafe(limit, second, figures) => {
      expect reply.starts_with("ERR {limit} second={second} ")
      match limit {
        "stability" => {
          expect_gm(reply, figures)
          expect reply.ends_with(" min_gm={@model.file.limits.min_gm_m}")
        }
        "lean" => {
          expect_lean(reply, figures)
          expect reply.ends_with(" max_lean={@model.file.limits.max_lean_deg}")
        }
        "freeboard" => expect_clearance(reply, "freeboard", figures.freeboard, figures)
        else => expect_clearance(reply, "least_draft", figures.least_draft(), figures)
      }
    }
  }
}

// `heeling_lot` takes the place of the pair's lot, if the order heels her.
fn Pair.typed(self, order: DrawnOrder, heeling_lot: Size) -> TypedLeg {
  match order {
    :between(from, to, lots, cycles) => :order(from, to, lots * @lot, cycles)
    :heel(true, lots, cycles) => :order(1, 0, lots * heeling_lot, cycles)
    :heel(false, lots, cycles) => :order(0, 1, lots * heeling_lot, cycles)
  }
}

// A plan runs only if all its legs are accepted, and heeling by whole lots is mostly refused. So a
// leg heels her by quarter lots, which about twice as many random ships accept.
fn Pair.leg(self, draft: Draft) -> TypedLeg {
  match draft {
    :order(order) => @typed(order, @lot / 4)
    :wait(seconds) => :wait(seconds)
  }
}

// Checks the plan after each leg. The next replaces one that's refused, so that many plans run.
fn Pair.run(edit self, drafts: Drafts) {
  _ = @ask("FORGET drill")
  expect @ask("PLAN drill 1 WAIT 1") == "OK legs=1"
  var legs: List<TypedLeg> = [:wait(1)], kept = 0
  for draft in drafts {
    leg = @leg(draft)
    reply = @ask("PLAN drill {kept + 1} {@line(leg)}")
    if reply != "OK legs={kept + 1}" {
      expect Model(@model.file).verdict([leg]) is :refused(1, :exactly(why)) and reply == why
      expect reply is "ERR same-tank" | "ERR no-pump"
      continue
    }

    legs = legs[..kept] + [leg]
    verdict = @model.verdict(legs)
    checked = @ask("CHECK drill")
    @expect_verdict(checked, legs.size, verdict)
    if verdict is :accepted(_, _) { kept += 1 }
  }

  checked = @ask("CHECK drill")
  expect @ask("RUN drill") == checked
  verdict = @model.run("drill", legs)
  @expect_verdict(checked, legs.size, verdict)
}

fn Pair.expect_refused_leg(self, reply: Str, leg: Int, answer: Answer) {
  expect reply.ends_with(" leg={leg}")
  @expect_answer(reply.trim_suffix(" leg={leg}"), answer)
}

fn Pair.expect_verdict(self, reply: Str, leg_count: Size, verdict: Verdict) {
  match verdict {
    :busy => expect reply == "ERR busy"
    :refused(leg, answer) => @expect_refused_leg(reply, leg, answer)
    :accepted(seconds, steps) => {
      expect reply.starts_with("OK legs={leg_count} seconds={seconds} peak_lean=")
      steepest = steps.max_by(figures => figures.lean().abs()) else panic("a plan has steps")
      weakest = steps.min_by(figures => figures.gm()) else panic("a plan has steps")
      wettest = steps.min_by(figures => figures.freeboard) else panic("a plan has steps")
      expect -noise <= number(reply, "peak_lean") - steepest.lean().abs() <= 0.010_058
      expect -noise <= weakest.gm() - number(reply, "lowest_gm") <= 0.001 + noise
      expect_clearance(reply, "lowest_freeboard", wettest.freeboard, wettest)
    }
  }
}

// Returns the reply.
fn Pair.skip(edit self) -> Text {
  reply = @ask("SKIP")
  match @model.skip() {
    :exactly(expected) => expect reply == expected
    :refused(leg, answer) => @expect_refused_leg(reply, leg, answer)
  }

  reply
}

fn Pair.wait(edit self, seconds: Size) {
  @now += seconds
  @model.pass_time(seconds)
}

fn Pair.play(edit self, step: Step) {
  match step {
    :orders(orders) => {
      for order in orders { @order(@typed(order, @lot)) }
    }
    :drain(from, to) => {
      room = @model.capacity(to) - @model.levels[to]
      @order(:order(from, to, max(min(@model.levels[from], room), 1), 0))
    }
    :sensor(place, has_failed) => {
      reply = @ask("SENSOR {@model.name(place)} {if has_failed { "FAIL" } else { "REPAIR" }}")
      expect reply == @model.set_sensor(place, has_failed)
    }
    :wait(seconds) => @wait(seconds)
    :run(drafts) => @run(drafts)
    :finish => @wait(@model.to_come.size)
    :skip => _ = @skip()
    :stop => {
      expect @ask("STOP") == "OK"
      @model.stop()
    }
    :reset => {
      expect @ask("RESET") == "OK"
      @model = Model(@model.file)
    }
  }
}

fn Pair.compare_status(edit self) {
  status = @ask("STATUS")
  figures = @model.figures()
  expect_lean(status, figures)
  if figures.gm() <= 0.0 or figures.trim.abs() > meters(@model.file.hull.size.length_m) {
    expect field(status, "trim") == "unstable"
  } else {
    expect_nearest_millimeter(status, "trim", figures.trim)
  }

  expect_nearest_millimeter(status, "draft", figures.draft)
  expect_gm(status, figures)
  alarm = @model.broken_limit(figures) else "none"
  expect status.ends_with(" alarm={alarm} pumps={@model.activity()}")
}

fn Pair.compare_stability(edit self) {
  reply = @ask("STABILITY")
  figures = @model.figures()
  expect_nearest_millimeter(reply, "cg_forward", figures.cg_forward)
  expect_nearest_millimeter(reply, "cg_starboard", figures.cg_starboard)
  expect_nearest_millimeter(reply, "cg_up", figures.cg_up)
  expect_nearest_millimeter(reply, "slosh_loss", figures.gm_if_frozen - figures.gm())
  expect_gm(reply, figures)
  limits = @model.file.limits
  expect_clearance(reply, "freeboard", figures.freeboard, figures)
  expect_clearance(reply, "least_draft", figures.least_draft(), figures)
  expect reply.ends_with(
    " min_gm={limits.min_gm_m} max_lean={limits.max_lean_deg}"
      + " freeboard={field(reply, "freeboard")} least_draft={field(reply, "least_draft")}"
  )
}

fn Pair.rehearse(edit self, steps: [Step]) {
  for step in steps {
    @play(step)
    expect @ask("TANKS") == @model.tank_listing()
    @compare_status()
    @compare_stability()
  }
}

test "a rehearsal on the sample ship agrees with the model" (steps: List<Step>) {
  // With lots of this size, her tanks often end up exactly full or empty.
  var pair = Pair(bothnia_file(), 30_000)
  pair.rehearse(steps)
}

test "a rehearsal on a random ship agrees with the model" (seed: u64, steps: List<Step>) {
  var pair = Pair(random_ship(seed), 5_000)
  pair.rehearse(steps)
}

test "sensors that fail during a plan agree with the model" (
  seed: u64,
  drafts: Drafts,
  failures: [(u8, Place); 3],
) {
  var pair = Pair(random_ship(seed), 5_000)
  pair.rehearse([:run(drafts)])
  for (seconds, place) in failures {
    pair.rehearse([:wait(seconds % 16), :sensor(place, true), :finish])
  }
}

test "skips and failed sensors during a plan agree with the model" (
  seed: u64,
  drafts: Drafts,
  turns: [(u8, Place?); 6],
) {
  var pair = Pair(random_ship(seed), 5_000)
  pair.rehearse([:run(drafts)])
  for (seconds, failure) in turns {
    pair.rehearse([:wait(seconds % 8), :skip])
    if failure is some(place) { pair.rehearse([:sensor(place, true)]) }
  }
}

// Random legs seldom depend on an earlier one, but here the last needs the first. Between them,
// these ships refuse a skip for each reason that there is.
test "skips in a plan that heels her over and back agree with the model" {
  var refusals = List<Text>()
  for seed in 0..200 {
    for lot in [2_000, 4_000, 8_000, 16_000, 32_000] {
      var pair = Pair(random_ship(u64(seed)), lot)
      pair.rehearse([:run([:order(:heel(true, 6, 0)), :wait(2), :order(:heel(false, 12, 0))])])
      for _ in 0..4 {
        if pair.skip().words().list() is ["ERR", why, ..] { refusals.push(why) }
        pair.rehearse([:wait(2)])
      }
    }
  }

  for why in [
    "stability", "lean", "freeboard", "least-draft", "not-enough-water", "not-enough-room",
  ] {
    expect refusals.has(why)
  }
}

test "a plan of orders does just what they do when they're typed one after another" (
  seed: u64,
  drafts: Drafts,
) {
  var planned = Pair(random_ship(seed), 5_000), typed = Pair(random_ship(seed), 5_000)
  var count = 0, seconds = 0
  for draft in drafts.filter(draft => draft is not :wait(_)) {
    line = typed.line(typed.leg(draft))
    reply = typed.ask(line)
    written = planned.ask("PLAN drill {count + 1} {line}")
    if written.starts_with("ERR") {
      expect written == reply
      continue
    }

    count += 1
    if reply.starts_with("ERR") {
      expect planned.ask("RUN drill") == "{reply} leg={count}"
      return
    }

    seconds += field(reply, "seconds").to_int() else panic("the seconds are a whole number")
    typed.now = seconds
  }

  if count == 0 { return }
  expect planned.ask("RUN drill").starts_with("OK legs={count} seconds={seconds} ")
  planned.now = seconds
  for poll in ["TANKS", "STATUS", "STABILITY"] { expect planned.ask(poll) == typed.ask(poll) }
}

// This needs no model. A sensor moves no water, so whatever it does to her GM is down to sloshing.
test "the GM that failed sensors cost is all shown as lost to sloshing" (
  seed: u64,
  places: List<Place>,
) {
  var pair = Pair(random_ship(seed), 5_000)
  before = pair.ask("STABILITY")
  for place in places {
    pair.play(:sensor(place, true))
    after = pair.ask("STABILITY")
    fall = number(before, "gm") - number(after, "gm")
    rise = number(after, "slosh_loss") - number(before, "slosh_loss")

    // Both are whole millimeters, and each is less than one away from the true figure.
    expect (fall - rise).abs() <= 0.001 + noise
  }
}
