// Makes the starts that the styles ask for, in time order, while the tips move on in between.

import random { Rng }

import ./growth { Growth }
import ./outline { Outline }
import ./styles/impact { Impact, Web }
import ./styles/scatter { Crazing, Scatter }
import ./styles/settings { GrowError }
import ./styles/split { Pieces, Split }

pub type Style = scatter(Scatter) | impact(Impact) | split(Split)

// A style once it's checked and measured.
type Plan = scatter(Crazing) | impact(Web) | split(Split)

// A blow that has something to start.
data Due { time: F64, blow: Size }

fn goes_first(a: Due, b: Due) -> Bool { a.time < b.time or (a.time == b.time and a.blow < b.blow) }

type Schedule {
  outline: Outline,
  plans: List<Plan> = [],
  queue: Heap<Due> = Heap(),
  // The splits that have begun and not ended. They wait for the tips, and not for a time.
  splits: Deque<Due> = Deque(),
  pieces: Pieces = Pieces(),
}

// Returns a growth that has run to its end.
pub fn grow(style: Style, outline: Outline, edit rng: Rng) -> Growth fails GrowError {
  var schedule = Schedule { outline }
  schedule.add(style, 0.0)

  var growth = Growth(schedule.outline, schedule.plans[0].expected_cracks())
  loop {
    schedule.run(edit growth, schedule.queue.peek()?.time else F64.infinity(), edit rng)
    due = schedule.take_next(growth) else return growth
    schedule.start(edit growth, due, edit rng)
  }
}

fn Schedule.add(edit self, style: Style, time: F64) fails GrowError {
  @queue.push(Due { time, blow: @plans.size }, goes_first)
  @plans.push(match style {
    :scatter(chosen) => :scatter(Crazing(chosen, @outline, time))
    :impact(chosen) => :impact(Web(chosen, edit @outline))
    :split(chosen) => {
      split.check_settings(chosen)
      :split(chosen)
    }
  })
}

fn Plan.expected_cracks(self) -> F64 {
  match self {
    :scatter(crazing) => crazing.expected_cracks()
    :impact(web) => web.expected_cracks()
    :split(chosen) => split.expected_cracks(chosen)
  }
}

// Moves the tips on. Each branch that begins follows the settings of its own blow.
fn Schedule.run(self, edit growth: Growth, until: F64, edit rng: Rng) {
  growth.run(until, (edit grown, branch) => match @plans[grown.trail(branch).blow] {
    :scatter(crazing) => crazing.on_start(edit grown, branch, edit rng)
    :impact(web) => web.on_start(edit grown, branch, edit rng)
    :split(_) => panic("a cut doesn't branch")
  })
}

// Growth has to have been run until the first time in the queue. Tips that have all stopped stay
// that way until the next start, so a cut can still be made at the moment when the last one did.
fn Schedule.take_next(edit self, growth: Growth) -> Due? {
  if @splits.first() is some(waiting) and growth.at_rest_since() is some(rest) {
    cut = Due { time: max(waiting.time, rest), blow: waiting.blow }
    if not (@queue.peek() is some(other) and goes_first(other, cut)) { return cut }
  }

  @queue.pop(goes_first)
}

fn Schedule.start(edit self, edit growth: Growth, due: Due, edit rng: Rng) fails GrowError {
  match edit @plans[due.blow] {
    :scatter(crazing) => {
      crazing.start(edit growth, @outline, due.blow, edit rng)
      if crazing.next_due() is some(time) { @queue.push(Due { ..due, time }, goes_first) }
    }
    :impact(web) => web.strike(edit growth, @outline, due.time, due.blow, edit rng)
    :split(chosen) => if @splits.first()?.blow != due.blow {
      @splits.push_back(due)
    } else if not split.cut_largest(
      chosen,
      edit growth,
      edit @pieces,
      due.time,
      due.blow,
      edit rng,
    ) {
      _ = @splits.pop_front()
    }
  }
}
