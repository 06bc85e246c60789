// Makes the starts that the blows ask for, in time order, while the tips move on in between.

import random { Rng }

import ./growth { Growth }
import ./outline { Outline }
import ./styles/impact { Impact, Web }
import ./styles/ranking { Ranking }
import ./styles/scatter { Crazing, Scatter }
import ./styles/settings { GrowError, check }
import ./styles/split { Split }
import ./target { Target }

pub type Style = scatter(Scatter) | impact(Impact) | split(Split)

pub data Blow {
  style: Style,
  // When it begins, on the pattern's clock. At least 0, and no earlier than the blow before it.
  time: F64 = 0.0,
}

// The index of a blow that was refused, and why. A bad time is `:bad_setting("time")`.
pub data BlowError { blow: Size, problem: GrowError }

BlowError is Shown {
  fn text(self) -> Text { "blow {@blow}: {@problem}" }
}

// A style once it's checked and measured.
type Plan = scatter(Crazing) | impact(Web) | split(Split)

// A blow that has something to start.
data Due { time: F64, blow: Size }

fn goes_first(a: Due, b: Due) -> Bool { a.time < b.time or (a.time == b.time and a.blow < b.blow) }

type Schedule {
  target: Target,
  plans: List<Plan> = [],
  queue: Heap<Due> = Heap(),
  // The splits that have begun and not ended. They wait for the tips, and not for a time.
  splits: Deque<Due> = Deque(),
  ranking: Ranking = Ranking(),
  // How many blows have begun, and about how many cracks they'll make.
  begun: Size = 0,
  expected_cracks: F64 = 0.0,
}

// Returns a growth that has run to its end. Before its time, a blow draws no random numbers and
// has no say in the size of the grid, since either could change the past.
pub fn grow(blows: [Blow], outline: Outline, speed: F64, edit rng: Rng) -> Growth fails BlowError {
  var schedule = Schedule { target: Target(outline) }, earliest = 0.0, began = 0.0
  for index, blow in blows {
    {
      check("time", blow.time >= earliest)
      earliest = blow.time
      began = max(began, growth_time(blow.time, speed, outline.step))
      schedule.add(blow.style, began)
    } catch problem {
      fail BlowError { blow: index, problem }
    }
  }

  var growth = Growth(schedule.target.outline, schedule.plans.first()?.cracks_after(0.0) else 0.0)
  loop {
    schedule.run(edit growth, schedule.queue.peek()?.time else F64.infinity(), edit rng)
    due = schedule.take_next(growth) else return growth
    schedule.start(edit growth, due, edit rng) catch problem {
      fail BlowError { blow: due.blow, problem }
    }
  }
}

// A caller's time in growth's units. Round numbers convert exactly, which keeps their dead heats.
// If converting back would start a crack before its blow, it's rounded up instead.
fn growth_time(time: F64, speed: F64, step: F64) -> F64 fails GrowError {
  (nearest, unit) = (time * speed / step, step / speed)
  converted = if nearest.is_finite() and nearest * unit >= time {
    nearest
  } else {
    (time / unit).nextafter(F64.infinity())
  }

  check("time", (converted * unit).is_finite())
  converted
}

fn Schedule.add(edit self, style: Style, time: F64) fails GrowError {
  @queue.push(Due { time, blow: @plans.size }, goes_first)
  @plans.push(match style {
    :scatter(chosen) => :scatter(Crazing(chosen, @target.outline, time))
    :impact(chosen) => :impact(Web(chosen, edit @target, blow: @plans.size))
    :split(chosen) => {
      split.check_settings(chosen)
      :split(chosen)
    }
  })
}

// About how many cracks there will be once it's done. A split only makes up the number.
fn Plan.cracks_after(self, before: F64) -> F64 {
  match self {
    :scatter(crazing) => before + crazing.expected_cracks()
    :impact(web) => before + web.expected_cracks()
    :split(chosen) => max(before, split.expected_cracks(chosen))
  }
}

// Moves the tips on. Each branch that begins follows the settings of its own blow.
fn Schedule.run(self, edit growth: Growth, until: F64, edit rng: Rng) {
  growth.run(until, (edit grown, branch) => match @plans[grown.trail(branch).blow] {
    :scatter(crazing) => crazing.on_start(edit grown, branch, edit rng)
    :impact(web) => web.on_start(edit grown, branch, edit rng)
    :split(_) => panic("a cut doesn't branch")
  })
}

// Growth has to have been run until the first time in the queue. Tips that have all stopped stay
// that way until the next start, so a cut can still be made at the moment when the last one did.
fn Schedule.take_next(edit self, growth: Growth) -> Due? {
  if @splits.first() is some(waiting) and growth.at_rest_since() is some(rest) {
    cut = Due { time: max(waiting.time, rest), blow: waiting.blow }
    if not (@queue.peek() is some(other) and goes_first(other, cut)) { return cut }
  }

  @queue.pop(goes_first)
}

fn Schedule.start(edit self, edit growth: Growth, due: Due, edit rng: Rng) fails GrowError {
  if due.blow == @begun {
    @begun += 1
    @expected_cracks = @plans[due.blow].cracks_after(@expected_cracks)
    growth.make_room(@target.outline, @expected_cracks)
  }

  if @plans[due.blow] is :impact(web) {
    growth.watch(web.center)
    @run(edit growth, due.time, edit rng)
  }

  match edit @plans[due.blow] {
    :scatter(crazing) => {
      crazing.start(edit growth, @target.outline, due.blow, edit rng)
      if crazing.next_due() is some(time) { @queue.push(Due { ..due, time }, goes_first) }
    }
    :impact(web) => web.strike(edit growth, @target, due.time, due.blow, edit rng)
    :split(chosen) => if @splits.first()?.blow != due.blow {
      @splits.push_back(due)
    } else if not split.cut_largest(
      chosen,
      edit growth,
      edit @ranking,
      due.time,
      due.blow,
      edit rng,
    ) {
      _ = @splits.pop_front()
    }
  }
}
