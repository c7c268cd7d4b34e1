// One joint's share of one leg of a path. The joint is driven along it, and the driver judges the
// joint's reports by it.

pub module

import ./frame { LegTime, Position, StartTime }

must not panic

pub data Leg { from: Position, to: Position, start: StartTime, duration: LegTime }

// Where the leg has its joint at a time on the driver's clock, to the nearest count.
pub fn Leg.position_at(self, time: Int) -> Position {
  claim if time <= @start { result == @from }
  claim if time >= @start + @duration { result == @to }
  claim min(@from, @to) <= result <= max(@from, @to)

  // It has gone the same fraction of the way as of the time, to within half a count.
  claim if @start <= time <= @start + @duration {
    -@duration
      <= 2 * ((Int(result) - @from) * @duration - (Int(@to) - @from) * (time - @start))
      <= @duration
  }

  if time <= @start { return @from }
  if time >= @start + @duration { return @to }

  distance = (Int(@to) - @from).abs()
  covered = Int((2 * i128(distance) * (time - @start) + @duration) / (2 * @duration))
  i32(if @to > @from { @from + covered } else { @from - covered })
}
