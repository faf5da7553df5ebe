// Puts the shoes' splits on the timeline, and works out each lap's time stopped and its pace.
import ./clocks { Clocks }
import ./footfalls
import ./reports { Foot, LapNumber, Meters, ShoeLog, Split, WalkLog }
import ./stops { StoppedTime }
import ./strides { Stride }

// This is in seconds a kilometer, so less is faster. Nobody walks faster than 2:30.
pub type Pace = Int where it >= 150

// Its start and end are on the timeline.
pub data Lap {
  number: LapNumber,
  start: Int,
  end: Int,
  meters: Meters,
  pace: Pace?,   // This is none if it would be too fast, or if a clock may have jumped.
  stopped: Int,  // in microseconds
  strides: List<Stride> = [],
}

// Returns the laps in the order of their starts, with no strides yet. Either shoe may report a lap.
// If both do, the left one's split is used.
pub fn timed_laps(log: WalkLog, clocks: Clocks, stopped_time: StoppedTime) -> List<Lap> {
  claim are_in_order(result) and every lap in result { lap.strides.is_empty() }
  claim every lap in result { lap.is_reported(log, clocks, stopped_time) }
  claim has_each_lap_once(result, log)

  var laps = List<Lap>(), numbers = Set<Int>()
  for turn, foot in Foot.all {
    invariant turn == 0 or every report in log.left.splits { numbers.has(report.0) }
    invariant every n: Int {
      numbers.has(n) == any lap in laps { lap.number == n }
    }

    invariant every i in 0..laps.size, j in 0..i { laps[i].number != laps[j].number }
    invariant every lap in laps { lap.is_reported(log, clocks, stopped_time) }

    for done, (number, split) in log.shoe(foot).splits {
      invariant every i, report in log.left.splits {
        (turn == 0 and i >= done) or numbers.has(report.0)
      }

      invariant every n: Int {
        numbers.has(n) == any lap in laps { lap.number == n }
      }

      invariant every i in 0..laps.size, j in 0..i { laps[i].number != laps[j].number }
      invariant every lap in laps { lap.is_reported(log, clocks, stopped_time) }

      if numbers.has(number) { continue }
      laps.push(time_lap(number, foot, split, clocks, stopped_time) else continue)
      numbers.add(number)
    }
  }

  laps.sort_by_int(lap => lap.start)
  laps
}

// Returns none if an end of this foot's split can't be put on the timeline.
fn time_lap(
  number: LapNumber,
  foot: Foot,
  split: Split,
  clocks: Clocks,
  stopped_time: StoppedTime,
) -> Lap? {
  // The ends are placed as strides are, to group those, and as stops are, to measure those.
  start = try footfalls.on_timeline(clocks, foot, split.start)?.middle()
  end = try footfalls.on_timeline(clocks, foot, split.end)?.middle()
  from = try footfalls.best_time(clocks, foot, split.start)
  to = try footfalls.best_time(clocks, foot, split.end)
  stopped = stopped_time.between(from, to)
  is_spoiled = clocks.may_have_jumped_in_lap(foot, split, from, to)
  pace = if is_spoiled { none } else { pace_of(split, to - from, stopped) }
  Lap { number, start, end, meters: split.meters, pace, stopped }
}

// The split took `elapsed` on the timeline, and `stopped` is part of that. The pace is rounded to
// the nearest second.
fn pace_of(split: Split, elapsed: Int, stopped: Int) -> Pace? {
  claim if 0 <= stopped <= max(elapsed, 0) { is_pace(result, split, elapsed, stopped) }

  // A split's own times are exact, but they may be the right shoe's. Taking a stop from those would
  // count the clocks' drift during it as walking.
  walked = if stopped == 0 { split.end - split.start } else { elapsed - stopped }
  milliseconds_per_kilometer = walked / split.meters
  Pace.of((milliseconds_per_kilometer + 500) / 1_000)
}

// ## What a lap's times mean

pub spec fn Lap.is_reported(self, log: WalkLog, clocks: Clocks, stopped: StoppedTime) -> Bool {
  any foot: Foot {
    any report in log.shoe(foot).splits {
      (number, split) = report
      number == @number
        and (foot == :left or not has_split(log.left, number))
        and footfalls.on_timeline(clocks, foot, split.start)?.middle() == @start
        and footfalls.on_timeline(clocks, foot, split.end)?.middle() == @end
        and footfalls.best_time(clocks, foot, split.start) is some(from)
        and footfalls.best_time(clocks, foot, split.end) is some(to)
        and @is_timed_by(
          split,
          from,
          to,
          stopped,
          clocks.may_have_jumped_in_lap(foot, split, from, to),
        )
    }
  }
}

pub spec fn are_in_order(laps: [Lap]) -> Bool {
  every i in 0..laps.size, j in 0..i { laps[j].start <= laps[i].start }
}

pub spec fn has_each_lap_once(laps: [Lap], log: WalkLog) -> Bool {
  (every i in 0..laps.size, j in 0..i { laps[i].number != laps[j].number })
    and every report in log.left.splits {
      any lap in laps { lap.number == report.0 }
    }
}

spec fn has_split(shoe: ShoeLog, number: Int) -> Bool {
  any report in shoe.splits { report.0 == number }
}

// The split runs from `from` until `to`, on the timeline.
spec fn Lap.is_timed_by(
  self,
  split: Split,
  from: Int,
  to: Int,
  stopped: StoppedTime,
  may_have_jumped: Bool,
) -> Bool {
  @meters == split.meters
    and @stopped == stopped.count(from, to)
    and if may_have_jumped { @pace is none } else { is_pace(@pace, split, to - from, @stopped) }
}

// The pace is the time walked over the meters, to the nearest second a kilometer. A lap has none
// if that would be under 2:30.
spec fn is_pace(pace: Pace?, split: Split, elapsed: Int, stopped: Int) -> Bool {
  walked = if stopped == 0 { split.end - split.start } else { elapsed - stopped }
  seconds = pace else return walked < 149_500 * split.meters
  (1_000 * seconds - 500) * split.meters <= walked < (1_000 * seconds + 500) * split.meters
}

// The lap runs from `from` until `to`, or until `later_to` if she stands for longer at `at`.
pub proof fn standing_longer_keeps_the_pace(
  split: Split,
  longer_split: Split,
  stopped: StoppedTime,
  longer_stopped: StoppedTime,
  from: Int,
  at: Int,
  to: Int,
  later_to: Int,
) {
  require from <= at < to, later_to - from <= Int.max_value(), split.meters == longer_split.meters
  require stops.is_prolonged(stopped, longer_stopped, at, later_to - to)

  claim every lap: Lap, longer: Lap, may_have_jumped: Bool {
    if lap.is_timed_by(split, from, to, stopped, may_have_jumped)
        and longer.is_timed_by(longer_split, from, later_to, longer_stopped, may_have_jumped) {
      longer.pace == lap.pace
    }
  }

  stops.extra_time_is_all_stopped(stopped, longer_stopped, at, later_to - to, from, later_to)

  // Both laps have a stop, so both are timed on the timeline, where they have the same time left.
  prove range_list(from, to)[at - from] == at
  prove stopped.count(from, to) > 0  // It has the one at `at`.
}
