const pause = Reading { job: :standby, outdoor: 0, water: 300, pump: Energy { electricity: 2 } }

const run = Reading {
  ..pause,
  job: :rooms,
  water: 400,
  pump: Energy { heat: 300, electricity: 90 },
}

const tank = Reading { ..run, job: :hot_water, water: 520 }

fn short_runs(day: [Reading]) -> Int { divide(day).count(cycle => cycle.is_short_run) }

test "a cycle ends where the job changes" {
  cycles = divide([pause, run, run, tank, tank, tank, run])
  expect cycles.map(cycle => cycle.job) == [:standby, :rooms, :hot_water, :rooms]
  expect cycles.map(cycle => cycle.span.minutes()) == [5, 10, 15, 5]
  expect cycles.map(cycle => cycle.total.electricity) == [2, 180, 270, 90]
  expect cycles.map(cycle => cycle.water) == [300, 400, 520, 400]
}

expect divide([]).is_empty()

test "a defrost stays in its run, and doesn't cool its water" {
  melt = Energy { heat: -200, electricity: 100 }
  iced = Reading { ..run, outdoor: -40, water: 250, pump: melt, defrost: :iced_coil }
  clear = Reading { ..iced, defrost: :clear_coil }

  [cycle] = divide([run, iced, clear, clear, run]) else panic("there should be one cycle")
  expect cycle.water == 400 and cycle.outdoor == -24
  expect cycle.frost_defrost == melt
  expect cycle.needless_defrost == Energy { heat: -400, electricity: 200 }
  expect cycle.total == Energy { heat: 0, electricity: 480 }
  expect divide([iced])[0].water == 250
}

test "a run that's all defrost has the mean of its water, and not its first reading" {
  iced = Reading { ..run, water: 300, defrost: :iced_coil }
  expect divide([iced, Reading { ..iced, water: 240 }]).map(it => it.water) == [270]
}

test "backup heat is only needed beyond what the compressor can make" {
  // The compressor is rated at 623 Wh a reading at -0.1 °C, so at 300 it has 323 to spare.
  helped = Reading { ..run, outdoor: -1, backup: 400 }
  flat_out = Reading { ..helped, pump: Energy { heat: 640, electricity: 200 } }
  defrosting = Reading { ..helped, defrost: :iced_coil }

  expect divide([helped]).map(it => (it.spare_backup, it.needed_backup)) == [(323, 77)]
  expect divide([flat_out]).map(it => (it.spare_backup, it.needed_backup)) == [(0, 400)]
  expect divide([defrosting]).map(it => (it.spare_backup, it.needed_backup)) == [(0, 400)]
}

test "each reading's own weather says whether its heater was needed, and not its cycle's" {
  mild = Reading { ..run, pump: Energy { heat: 640, electricity: 200 }, backup: 400 }
  frosty = Reading { ..mild, outdoor: -1, backup: 30 }
  for job in Job.all {
    for other in [-300, 300] {
      day = [mild, frosty, Reading { ..run, outdoor: other }].map(it => Reading { ..it, job })
      expect divide(day).map(it => (it.spare_backup, it.needed_backup)) == [(400, 30)]
    }
  }
}

test "the heat that a clear coil's defrost cost is made up in equal shares" {
  // The house missed 625 Wh and lost 175 more, which is 400 for each of the two other readings.
  clear = Reading { ..run, pump: Energy { heat: -175, electricity: 80 }, defrost: :clear_coil }
  flat_out = Reading {
    ..run,
    outdoor: -1,
    pump: Energy { heat: 625, electricity: 200 },
    backup: 500,
  }

  [cycle] = divide([Reading { ..flat_out, backup: 100 }, clear, flat_out]) else panic("there's one")
  expect (cycle.spare_backup, cycle.catch_up_backup, cycle.needed_backup) == (0, 100 + 400, 100)

  iced = Reading { ..clear, defrost: :iced_coil }
  expect divide([iced, flat_out]).map(it => (it.catch_up_backup, it.needed_backup)) == [(0, 500)]

  // At 0 °C the timer keeps its share, and the rest was spare, even while the coil was defrosted.
  mild = [Reading { ..clear, backup: 900 }, clear, Reading { ..flat_out, outdoor: 0, backup: 850 }]
  expect divide(mild).map(it => (it.spare_backup, it.catch_up_backup, it.needed_backup))
    == [(100 + 50, 800 + 800, 0)]
}

test "a short run is under 20 minutes, from rest to rest" {
  expect short_runs([pause, run, run, run, pause]) == 1
  expect short_runs([pause, run, run, run, run, pause]) == 0
  expect short_runs([run, pause, run]) == 0
  expect short_runs([pause, run, tank, run, pause]) == 0
  expect short_runs([pause, tank, pause]) == 0
}
