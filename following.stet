// Takes a path, and feeds its legs to the joints as commands, one after another.

part of arm

// Stages the first leg, and returns its command number. The other legs get the numbers after it.
pub fn Arm.follow(edit self, waypoints: [Waypoint]) -> u64 fails Refusal {
  claim if fails { identical(self, old self) }
  claim if succeeds {
    (old self).has_arrived()
      and @work == :leg(0, :staging(result))
      and result > old @last_number
      and every status in @statuses { status.command < result }
  }

  // It's taken just if it's sound, unless the command numbers have run out.
  claim (succeeds or fails :out_of_numbers)
    == ((old self).has_arrived()
      and 1 <= waypoints.size <= 1000
      and every index in 0..waypoints.size { (old self).is_sound(waypoints, index) })

  // What's kept is what was given.
  claim if succeeds {
    @path.size == waypoints.size
      and (every joint in 0..@targets.size { @path.points[0][joint] == (old self).standing(joint) })
      and every leg, waypoint in waypoints {
        @path.points[leg + 1] == waypoint.targets
          and @path.spans[leg].duration == waypoint.periods * @period
      }
  }

  if @work is :holding(_) { fail :holding }
  if @state() is not :ready { fail :busy }
  if not @has_arrived() { fail :not_arrived }
  if not (1 <= waypoints.size <= path.max_waypoints) { fail :wrong_waypoint_count }
  for index in 0..waypoints.size {
    if @flaw_in(waypoints, index) is some(flaw) { fail :bad_waypoint(index, flaw) }
  }

  newest = @newest_number()
  @last_number = newest.checked_add(u64(waypoints.size)) else fail :out_of_numbers

  if @work is :resumed {
    for joint, status in @statuses { @targets[joint] = status.position }
  }

  @path.load(@targets, waypoints, @period)
  @targets.copy_from(waypoints[0].targets)
  @work = :leg(0, :staging(newest + 1))
  newest + 1
}

// Where a path would begin. A joint that has a target may still be closing in on it.
fn Arm.standing(self, joint: Size) -> Position {
  require joint < @targets.size

  if @work is :resumed { @statuses[joint].position } else { @targets[joint] }
}

spec fn Arm.is_sound(self, waypoints: [Waypoint], index: Int) -> Bool {
  waypoint = waypoints.get(index) else return false
  waypoint.targets.size == @targets.size
    and 20 <= waypoint.periods <= 1_000_000
    and (index == 0 or waypoints[index - 1].targets.size == @targets.size)
    and every joint, target in waypoint.targets {
      from = if index == 0 { @standing(joint) } else { waypoints[index - 1].targets[joint] }
      @limits[joint].is_safe(from, target, waypoint.periods * @period)
    }
}

fn Arm.flaw_in(self, waypoints: [Waypoint], index: Size) -> Flaw? {
  proved require index < waypoints.size
  proved require index == 0 or waypoints[index - 1].targets.size == @targets.size
  claim (result is none) == @is_sound(waypoints, index)

  waypoint = waypoints[index]
  if waypoint.targets.size != @targets.size { return :wrong_target_count }
  periods = Periods.of(waypoint.periods) else return :bad_time
  for joint, target in waypoint.targets {
    from = if index == 0 { @standing(joint) } else { waypoints[index - 1].targets[joint] }
    if not @limits[joint].has(target) { return :out_of_range(joint) }
    if not @limits[joint].allows(from, target, periods * @period) { return :too_fast(joint) }
  }

  none
}

fn note_starts(edit timetable: Path, news: [News], leg: LegIndex, number: u64) {
  require news.size == timetable.joints

  for joint in 0..news.size {
    if news[joint].answer is :reported(report, _)
        and report.phase is :started
        and report.command == number {
      timetable.note_start(joint, leg)
    }
  }
}

// Follows `update` in each cycle, so any other fault is found first. On a long ring a report is
// made well after the cycle began, so each is judged at its own time.
pub fn Arm.keep_to_path(edit self, news: [News]) {
  require news.size == @statuses.size
  claim if old @work is not :leg(_, _) { identical(self, old self) }

  // The arm holds if any joint has strayed, and for no other cause.
  claim if old @work is :leg(_, _) {
    (@work is not :holding(_))
      == every joint in 0..news.size { not (old self).has_strayed(joint, news[joint]) }
  }

  // Otherwise the work only goes on from a leg that has started. The path only ends once that's the
  // last one, and every joint has finished.
  claim if @work != old @work and @work is not :holding(_) {
    old @work is :leg(leg, :started)
      and if leg + 1 < @path.size {
        @work is :leg(next, :staging(_)) and next == leg + 1
      } else {
        @work is :path_ended and every joint in @path.progress { joint.has_finished }
      }
  }

  :leg(leg, step) = @work else return
  released = @work.legs_released()
  for joint in 0..news.size {
    :reported(report, clock) = news[joint].answer else continue
    time = clock.time_at(report.stamp)
    if not @is_near(report.position, @path.position_at(joint, time, released)) {
      @stop(:strayed(joint))
      return
    }

    @path.note_report(joint, time, released)
  }

  if step is not :started { return }
  if leg + 1 < @path.size {
    @stage_leg(leg + 1)
  } else if @path.is_finished() {
    @work = :path_ended
  }
}

fn Arm.stage_leg(edit self, leg: LegIndex) {
  proved require @work is :leg(before, :started) and leg == before + 1 and leg < @path.size

  legs_after = @path.size - 1 - leg
  @targets.copy_from(@path.points[leg + 1])
  @work = :leg(leg, :staging(@last_number - u64(legs_after)))
}

spec fn Arm.has_strayed(self, joint: Size, news: News) -> Bool {
  if joint >= @path.joints or @work.legs_released() > @path.size { return false }
  :reported(report, clock) = news.answer else return false
  time = clock.time_at(report.stamp)
  wanted = @path.position_at(joint, time, @work.legs_released())
  (Int(report.position) - wanted).abs() > @allowance
}
