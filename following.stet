// Takes a path, and feeds its legs to the joints as commands, one after another.

part of arm

// Stages the first leg, and returns its command number. The other legs get the numbers after it.
pub fn Arm.follow(edit self, waypoints: [Waypoint]) -> u64 fails Refusal {
  if @state is :holding(_) { fail :holding }
  if @state is not :ready { fail :busy }
  if not @has_arrived() { fail :not_arrived }
  if not (1 <= waypoints.size <= path.max_waypoints) { fail :wrong_waypoint_count }
  for index in 0..waypoints.size {
    if @flaw_in(waypoints, index) is some(flaw) { fail :bad_waypoint(index, flaw) }
  }

  newest = @newest_number()
  @last_number = newest.checked_add(u64(waypoints.size)) else fail :out_of_numbers

  for joint in 0..@targets.size { @targets[joint] = @standing(joint) }
  @path.load(@targets, waypoints, @period)
  @aim = :path
  @stage_leg(newest + 1)
  newest + 1
}

// Where a path would begin. A joint that has a target may still be closing in on it.
fn Arm.standing(self, joint: Size) -> Position {
  require joint < @targets.size

  if @aim is :nothing { @statuses[joint].position } else { @targets[joint] }
}

fn Arm.flaw_in(self, waypoints: [Waypoint], index: Size) -> Flaw? {
  proved require index < waypoints.size
  proved require index == 0 or waypoints[index - 1].targets.size == @targets.size

  waypoint = waypoints[index]
  if waypoint.targets.size != @targets.size { return :wrong_target_count }
  periods = Periods.of(waypoint.periods) else return :bad_time
  for joint, target in waypoint.targets {
    from = if index == 0 { @standing(joint) } else { waypoints[index - 1].targets[joint] }
    if not @limits[joint].has(target) { return :out_of_range(joint) }
    if not @limits[joint].allows(from, target, periods * @period) { return :too_fast(joint) }
  }

  none
}

inline fn Arm.stage_leg(edit self, number: u64) {
  @targets.copy_from(@path.points[@path.released + 1])
  @state = :staging(number)
}

fn note_starts(edit route: Path, news: [News], number: u64) {
  require news.size == route.joints

  for joint in 0..news.size {
    if news[joint].report is some(report)
        and report.phase is :started
        and report.command == number {
      route.note_start(joint)
    }
  }
}

// Follows `update` in each cycle, so any other fault is found first. The clocks say when each joint
// made its report, which on a long ring is well after the cycle began.
pub fn Arm.keep_to_path(edit self, news: [News], clocks: [Tracker]) {
  require news.size == @statuses.size, clocks.size == @statuses.size

  if @aim is not :path { return }
  for joint in 0..news.size {
    report = news[joint].report else continue
    time = clocks[joint].steering.time_at(report.stamp)
    if not @is_near(report.position, @path.position_at(joint, time)) {
      @stop(:strayed(joint))
      return
    }

    @path.note_report(joint, time)
  }

  if @state is not :following { return }
  if @path.released < @path.size {
    @stage_leg(@last_number - u64(@path.size - @path.released - 1))
  } else if @path.is_finished() {
    @state = :ready
    @aim = :targets
  }
}
