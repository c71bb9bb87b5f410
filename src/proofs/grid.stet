// Two laws of the grid: its phase is a true mean, and its pull makes no power.
part of grid

// Whether every connected machine is at most this far from a phase.
spec fn are_within(generators: [Generator], reach: Int, center: Phase) -> Bool {
  every machine in generators {
    if machine.switch == :closed { -reach <= angle_from(center, machine.phase) <= reach }
  }
}

// While the machines fit in less than half a turn, it doesn't matter which of them is listed first,
// or where the counter wraps. The grid's phase is among theirs, and is their mean to within a
// count.
pub proof fn phase_is_the_mean(generators: [Generator], reach: Int, center: Phase) {
  require reach < turn / 4 and are_within(generators, reach, center)
  claim if survey(generators) is some(grid) { -reach <= angle_from(center, grid.phase) <= reach }
  claim if survey(generators) is some(grid) {
    error = angle_from(center, grid.phase) * grid.rating - weighted_angles(generators, center)
    -grid.rating < error < grid.rating
  }

  if survey(generators) is some(grid) {
    shift = angle_from(center, grid.origin)
    shifting_angles(generators, reach, center, grid.origin)
    angles = weighted_angles(generators, grid.origin)
    mean = angles / grid.rating
    prove -reach - shift <= mean <= reach - shift
  }
}

proof fn shifting_angles(generators: [Generator], reach: Int, center: Phase, origin: Phase) {
  require reach < turn / 4 and are_within(generators, reach, center)
  require -reach <= angle_from(center, origin) <= reach
  claim weighted_angles(generators, center)
    == weighted_angles(generators, origin)
      + angle_from(center, origin) * generators.sum(connected_rating)
  claim -reach * generators.sum(connected_rating) <= weighted_angles(generators, center)
  claim weighted_angles(generators, center) <= reach * generators.sum(connected_rating)

  if generators.last() is some(machine) {
    shifting_angles(generators[..generators.size - 1], reach, center, origin)
    prove if machine.switch == :closed {
      angle_from(center, machine.phase)
        == angle_from(origin, machine.phase) + angle_from(center, origin)
    }
  }
}

// The power that the pull takes from all of the machines, in 50,000ths of a watt.
spec fn net_pull(generators: [Generator], grid: Grid) -> Int {
  generators.sum(machine => connected_rating(machine) * exact_pull(grid, machine))
}

// Whatever the speeds and phases, the pull makes or loses less than 0.006% of the grid's rating.
pub proof fn pull_makes_no_power(generators: [Generator]) {
  claim if survey(generators) is some(grid) {
    -3 * grid.rating < net_pull(generators, grid) < 3 * grid.rating
  }

  if survey(generators) is some(grid) {
    summing_pulls(generators, grid)
    rating = grid.rating
    sines = weighted_sines(generators, grid.origin)
    cosines = weighted_cosines(generators, grid.origin)
    means_cancel(sines, cosines, rating)

    // The slips cancel too, apart from the remainder of the mean speed.
    prove 0 <= generators.sum(weighted_speed) - rating * grid.speed < rating
  }
}

const pull_scale = sine_scale * sine_scale * mean_scale

// The pull is linear in a machine's sine, cosine and speed, apart from its two roundings.
proof fn summing_pulls(generators: [Generator], grid: Grid) {
  spec rating = generators.sum(connected_rating)
  spec sines = weighted_sines(generators, grid.origin)
  spec cosines = weighted_cosines(generators, grid.origin)
  spec unrounded = (sines * grid.mean_cosine - cosines * grid.mean_sine) * stiffness * damper_slip
    + (generators.sum(weighted_speed) - rating * grid.speed) * full_steam * pull_scale
  claim (net_pull(generators, grid) * pull_scale * damper_slip - unrounded).abs()
    <= 2 * rating * pull_scale * damper_slip
  claim sines.abs() <= rating * sine_scale, cosines.abs() <= rating * sine_scale

  if generators.last() is some(machine) {
    summing_pulls(generators[..generators.size - 1], grid)
    angle = machine.phase -% grid.origin
    ahead = sine(angle) * grid.mean_cosine - cosine(angle) * grid.mean_sine
    error = exact_pull(grid, machine) * pull_scale * damper_slip
      - ahead * stiffness * damper_slip
      - (machine.speed - grid.speed) * full_steam * pull_scale
    prove error.abs() <= 2 * pull_scale * damper_slip
    prove (machine.rating * error).abs() <= 2 * machine.rating * pull_scale * damper_slip
  }
}

// Were the means exact, this would be zero.
proof fn means_cancel(sines: Int, cosines: Int, rating: Int) {
  require rating > 0, sines.abs() <= rating * sine_scale, cosines.abs() <= rating * sine_scale
  claim (sines * (cosines * mean_scale / rating) - cosines * (sines * mean_scale / rating)).abs()
    <= 2 * rating * sine_scale

  sine_left = sines * mean_scale - rating * (sines * mean_scale / rating)
  cosine_left = cosines * mean_scale - rating * (cosines * mean_scale / rating)

  // Each of those remainders is smaller than the rating.
  prove (cosines * sine_left).abs() <= rating * rating * sine_scale
  prove (sines * cosine_left).abs() <= rating * rating * sine_scale

  // All but the remainders of the two divisions cancel.
  prove rating * (sines * (cosines * mean_scale / rating) - cosines * (sines * mean_scale / rating))
    == cosines * sine_left - sines * cosine_left
}
