// Plays a generated season on the real server and on a model that's written from NOTES.md. The
// saved rules would pass a server that refused everything, or saved something else than was asked.
// This checks what's accepted, what's then saved, and who is mailed.
import calls { Edit, ExportCall, Seen }
import random
import server/scenarios { TestClient, checkpoint, wait }
import ../share/board { Board, ShownTrial }
import ../share/crop { Crop }
import ../share/field { Field, Plot }
import ../share/model { clashes_between, counted, last_day, stands }
import ../share/plan { Plan }
import ../share/planting { Planting }
import ../share/schedule { Schedule, Span, date_of, day }
import ./account { joined, signed_in }
import ./crops
import ./farm
import ./fieldwork
import ./main { play }
import ./trials

// ## What NOTES.md allows
// Each of these returns what the planting becomes, or none if the change is refused.

fn are_open(board: Board, planting: Planting) -> Bool {
  not planting.plots.any(plot => board.field.closed.has(plot))
}

fn is_recorded(planting: Planting) -> Bool { planting.expected_flowering is not none }

fn flowering_days(planting: Planting) -> Span {
  Span { first: planting.schedule.flowering_start, last: planting.schedule.flowering_end }
}

fn after_booking(board: Board, id: Str, asked: Planting, is_sown: Bool) -> Planting? {
  (sowing, harvest) = (asked.schedule.sowing, asked.schedule.harvest)
  if (is_sown and sowing > board.today) or (not is_sown and sowing < board.today) { return none }
  if not are_open(board, asked) or not model.fits(board, id, asked) { return none }
  if not is_sown { return asked }
  Planting { ..asked, stage: if harvest < board.today { :harvested(harvest) } else { :sown } }
}

fn after_revising(board: Board, trial: ShownTrial, asked: Planting) -> Planting? {
  was = trial.planting
  keeps_place = asked.plots == was.plots and asked.crop_id == was.crop_id
  if keeps_place and asked.schedule == was.schedule { return was }
  match was.stage {
    :booked => after_booking(board, trial.id, asked, false)
    :sown if is_recorded(was) and flowering_days(asked) != flowering_days(was) => none
    :sown if keeps_place and asked.schedule.sowing == was.schedule.sowing =>
      if_harmless(board, trial, Planting { ..was, schedule: asked.schedule }, may_add_risk: false)
    else => none
  }
}

fn after_sowing(board: Board, trial: ShownTrial, on: Int) -> Planting? {
  (was, planned) = (trial.planting, trial.planting.schedule)
  if on > board.today or was.stage is :harvested(_) { return none }
  if was.stage is :booked and not are_open(board, was) { return none }
  if is_recorded(was) and on > planned.flowering_start { return none }
  delay = if is_recorded(was) { 0 } else { on - planned.sowing }
  schedule = Schedule {
    sowing: on,
    flowering_start: planned.flowering_start + delay,
    flowering_end: planned.flowering_end + delay,
    harvest: planned.harvest + delay,
  }

  sown = Planting { ..was, schedule, stage: :sown }
  is_due = trial.planned_sowing is some(booked) and on >= booked
  if_harmless(board, trial, sown, may_add_risk: is_due)
}

fn after_flowering(board: Board, was: Planting, first: Int, last: Int) -> Planting? {
  if was.stage is not :sown or first < was.schedule.sowing or first > board.today { return none }
  if last < first or last > was.schedule.harvest { return none }
  Planting {
    ..was,
    schedule: Schedule { ..was.schedule, flowering_start: first, flowering_end: last },
    expected_flowering: was.expected_flowering else flowering_days(was),
  }
}

fn after_harvest(board: Board, trial: ShownTrial, on: Int) -> Planting? {
  was = trial.planting
  if on > board.today or was.stage is :booked or on < was.schedule.sowing { return none }
  if is_recorded(was) and on < was.schedule.flowering_start { return none }
  if_harmless(
    board,
    trial,
    Planting { ..was, stage: :harvested(on) },
    may_add_risk: on > last_day(was),
  )
}

// A sown trial gets a new clash only by a sowing that wasn't early or a late harvest, and never
// gets closer to another sown trial whose plot or rest it's in. It gets no more time in a closed
// plot.
fn if_harmless(board: Board, trial: ShownTrial, now: Planting, may_add_risk: Bool) -> Planting? {
  was = trial.planting
  stays_longer = now.stage is :sown and last_day(now) > last_day(was)
  if stays_longer and last_day(now) >= board.today and not are_open(board, now) { return none }
  for other in board.trials.filter(it => it.id != trial.id).map(it => counted(board, it.planting)) {
    is_closer = was.stage is :booked or days_between(now, other) < days_between(was, other)
    for clash in clashes_between(board, now, other) {
      had = clashes_between(board, was, other)
      is_old = had.has(clash) or (clash is :close_call and had.has(:pollen))
      if not may_add_risk and not is_old { return none }
      if clash is :occupied | :unrested and other.stage is not :booked and is_closer { return none }
    }
  }

  now
}

fn days_between(a: Planting, b: Planting) -> Int {
  max(a.schedule.sowing - last_day(b), b.schedule.sowing - last_day(a))
}

// ## The season

// `board` is the model's. Few plots and short trials make most of them meet.
data Season { board: Board, clients: Map<Text, TestClient>, dice: random.Rng }

fn new_season(seed: u64) -> Season {
  var clients = Map.of(["ann", "bo"], name => (Text(name), joined(name)))
  clients["admin"] = signed_in("admin")
  field = Field { columns: 5, rows: 1, plot_width: 2.0, path_width: 1.0 }
  _ = clients["admin"].send(Server.farm.set_layout(Edit.of(Field {}, field)))
  crops = Map.of(["Maize", "Wheat"], name => {
    crop = Crop { name, pollen_distance: 2, rest_days: 1, color: :gold, flowering_margin: 1 }
    (clients["admin"].send(Server.crops.add(crop)), crop)
  })

  board = Board { today: day("03-01"), field, crops, trials: [] }
  Season { board, clients, dice: random.new(seed) }
}

// Makes a call as `name`, and returns its result if the model allows it. A refusal has to be the
// server's own, and not a rule that broke.
fn Season.send<T: Owned>(self, name: Str, call: ExportCall<T>, is_allowed: Bool) -> T? {
  reply = @clients[name].send(call) catch error {
    expect not is_allowed and error.kind is :invalid | :forbidden
    return none
  }

  expect is_allowed
  reply
}

fn Season.draw_schedule(edit self, sowing: Int) -> Schedule {
  flowering_start = sowing + @dice.below(3)
  flowering_end = flowering_start + @dice.below(3)
  Schedule { sowing, flowering_start, flowering_end, harvest: flowering_end + @dice.below(3) }
}

fn Season.draw_crop_id(edit self) -> Text { @board.crops.keys()[@dice.below(4) / 3] }

fn Season.draw_planting(edit self) -> Planting {
  first = 1 + @dice.below(5)
  plots = @board.field.plots()[first - 1..min(5, first + @dice.below(4) / 3)]
  sowing = @board.today - 3 + @dice.below(12)
  Planting { crop_id: @draw_crop_id(), plots, schedule: @draw_schedule(sowing) }
}

fn Season.book(edit self, name: Str) {
  asked = @draw_planting()
  is_sown = asked.schedule.sowing <= @board.today + 1 and @dice.below(3) > 0
  planting = after_booking(@board, "", asked, is_sown)
  call = Server.trials.book(Plan.of("New", asked), is_sown)
  id = @send(name, call, planting is not none) else return
  @board.trials.push(ShownTrial {
    id,
    name: "New",
    scientist: name,
    is_mine: false,
    planting: planting else never,
    planned_sowing: if is_sown { none } else { asked.schedule.sowing },
  })
}

type Work = move | change_dates | change_harvest | sow | flower | harvest | cancel

// Does some work on the trial at this position, as `name`.
fn Season.work_on(edit self, at: Int, name: Str, work: Work) {
  var trial = copy @board.trials[at]
  (was, is_own) = (copy trial.planting, trial.scientist == name)
  (seen, on) = (Seen.of(was), @board.today + 1 - @dice.below(5))
  var now: Planting? = none
  match work {
    :move | :change_dates | :change_harvest => {
      asked = if work is :move {
        @draw_planting()
      } else if work is :change_harvest {
        harvest = was.schedule.flowering_end + @dice.below(4)
        Planting {
          crop_id: was.crop_id,
          plots: was.plots,
          schedule: Schedule { ..was.schedule, harvest },
        }
      } else {
        Planting {
          crop_id: was.crop_id,
          plots: was.plots,
          schedule: @draw_schedule(was.schedule.sowing),
        }
      }

      now = after_revising(@board, trial, asked)
      change = Edit.of(Plan.of(trial.name, was), Plan.of("Revised", asked))
      _ = @send(name, Server.trials.revise(trial.id, change), is_own and now is not none)
      trial.name = "Revised"
      if was.stage is :booked { trial.planned_sowing = asked.schedule.sowing }
    }
    :sow => {
      now = after_sowing(@board, trial, on)
      call = Server.fieldwork.record_sowing(trial.id, seen, date_of(on))
      _ = @send(name, call, is_own and now is not none)
    }
    :flower => {
      first = was.schedule.sowing - 1 + @dice.below(5)
      last = first - 1 + @dice.below(5)
      now = after_flowering(@board, was, first, last)
      call = Server.fieldwork.record_flowering(trial.id, seen, date_of(first), date_of(last))
      _ = @send(name, call, is_own and now is not none)
    }
    :harvest => {
      now = after_harvest(@board, trial, on)
      trial.is_found_clear = false
      call = Server.fieldwork.record_harvest(trial.id, seen, date_of(on))
      _ = @send(name, call, is_own and now is not none)
    }
    :cancel => {
      is_allowed = is_own and was.stage is :booked
      _ = @send(name, Server.trials.cancel(trial.id, seen), is_allowed)
      if is_allowed { @board.trials.remove(at) }
    }
  }

  if is_own and now is some(planting) { @board.trials[at] = ShownTrial { ..trial, planting } }
}

// Notes that a trial's plots were found clear. It's usually one that's sown.
fn Season.note_clear(edit self, name: Str) {
  first_sown = @board.trials.find_where(it => it.planting.stage is :sown)
  drawn = @dice.below(@board.trials.size)
  at = if @dice.below(3) == 0 { drawn } else { first_sown else drawn }
  trial = copy @board.trials[at]
  is_allowed = name == "admin" and stands(@board, trial.planting)
  _ = @send(name, Server.farm.note_clear(trial.id, Seen.of(trial.planting)), is_allowed)
  if not is_allowed { return }
  planting = Planting { ..trial.planting, stage: :harvested(@board.today) }
  @board.trials[at] = ShownTrial { ..trial, planting, is_found_clear: true }
}

fn Season.change_a_crop(edit self) {
  id = @draw_crop_id()
  was = copy @board.crops[id]
  now = Crop {
    ..was,
    pollen_distance: @dice.below(8),
    rest_days: @dice.below(4),
    flowering_margin: @dice.below(4),
  }

  _ = @send("admin", Server.crops.update(id, Edit.of(was, now)), true)
  @board.crops[id] = now
}

// Closes one plot or none, which opens any other, and may change the paths.
fn Season.change_the_field(edit self) {
  (was, column) = (copy @board.field, 1 + @dice.below(10))
  closed = was.plots().filter(plot => plot.column == column)
  now = Field { ..was, closed, path_width: if @dice.below(2) == 0 { 1.0 } else { 3.0 } }
  is_held = closed != was.closed and @board.trials.any(trial => {
    trial.planting.plots.any(plot => closed.has(plot))
      and last_day(counted(@board, trial.planting)) >= @board.today
  })

  _ = @send("admin", Server.farm.set_layout(Edit.of(was, now)), not is_held)
  if not is_held { @board.field = now }
}

// Takes one step, and returns who took it.
fn Season.step(edit self) -> Text {
  (roll, count) = (@dice.below(27), @board.trials.size)
  name: Text = ["ann", "bo"][@dice.below(2)]
  match roll {
    0 => @change_a_crop()
    1 => @change_the_field()
    2..=4 => {
      wait(24h)
      @board.today += 1
    }
    _ if roll < 10 or count == 0 => @book(name)
    20..=21 => {
      by = if @dice.below(8) == 0 { name } else { "admin" }
      @note_clear(by)
      return by
    }
    22..=26 => {
      // These mostly need a trial that's sown.
      at = @board.trials[..count - @dice.below(min(count, 3))].find_last_where(
        it => it.planting.stage is :sown
      ) else count - 1
      by = if @dice.below(8) == 0 { name } else { copy @board.trials[at].scientist }
      @work_on(at, by, if roll == 22 { :change_harvest } else { :flower })
      return by
    }
    else => {
      at = count - 1 - @dice.below(min(count, 6))
      by = if @dice.below(8) == 0 { name } else { copy @board.trials[at].scientist }
      works = [Work.move, :change_dates, :sow, :sow, :sow, :sow, :sow, :harvest, :harvest, :cancel]
      @work_on(at, by, works[roll - 10])
      return by
    }
  }

  if roll < 2 { "admin" } else { name }
}

test "a season on the server goes as it does in the model" (seed: u64) with scenarios {
  set_time_limit(3m)
  play(() => {
    var season = new_season(seed)
    for _ in 0..120 {
      (before, since) = (copy season.board, checkpoint())
      by = season.step()
      wait(2s)
      after = season.board
      for name in ["ann", "bo"] {
        trials = after.trials.map(it => {
          standing = if stands(after, it.planting) { counted(after, it.planting) } else { none }
          ShownTrial { ..it, is_mine: it.scientist == name, standing }
        })

        in_order = trials.sorted_by(it => (it.planting.schedule.sowing, it.id[..]))
        expect season.clients[name].send(Server.trials.board())
          == (Board { ..after, trials: in_order })

        mails = since.outgoing_calls("MAIL {name}@example.com")
        warned =
          trials.filter(it => it.is_mine and by != name and model.is_mailed(before, after, it))
        expect mails.size == warned.size
          and warned.all(it => mails.any(mail => mail.contains(it.id)))
      }
    }
  })
}
