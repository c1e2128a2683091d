const pause = Reading { job: :standby, outdoor: 0, water: 300, pump: Energy { electricity: 2 } }

const run = Reading {
  ..pause,
  job: :rooms,
  water: 400,
  pump: Energy { heat: 300, electricity: 90 },
}

const tank = Reading { ..run, job: :hot_water, water: 520 }

fn short_runs(day: [Reading]) -> Int { divide(day).count(cycle => cycle.is_short_run) }

test "a cycle ends where the job changes" {
  cycles = divide([pause, run, run, tank, tank, tank, run])
  expect cycles.map(cycle => cycle.job) == [:standby, :rooms, :hot_water, :rooms]
  expect cycles.map(cycle => cycle.span.minutes()) == [5, 10, 15, 5]
  expect cycles.map(cycle => cycle.total.electricity) == [2, 180, 270, 90]
  expect cycles.map(cycle => cycle.water) == [300, 400, 520, 400]
}

expect divide([]).is_empty()

test "a defrost stays in its run, and doesn't cool its water" {
  melt = Energy { heat: -200, electricity: 100 }
  iced = Reading { ..run, outdoor: -40, water: 250, pump: melt, defrost: :iced_coil }
  clear = Reading { ..iced, defrost: :clear_coil }

  [cycle] = divide([run, iced, clear, clear, run]) else panic("there should be one cycle")
  expect cycle.water == 400 and cycle.outdoor == -24
  expect cycle.frost_defrost == melt
  expect cycle.needless_defrost == Energy { heat: -400, electricity: 200 }
  expect cycle.total == Energy { heat: 0, electricity: 480 }
  expect divide([iced])[0].water == 250
}

test "a run that's all defrost has the mean of its water, and not its first reading" {
  iced = Reading { ..run, water: 300, defrost: :iced_coil }
  expect divide([iced, Reading { ..iced, water: 240 }]).map(it => it.water) == [270]
}

test "a short run is under 20 minutes, from rest to rest" {
  expect short_runs([pause, run, run, run, pause]) == 1
  expect short_runs([pause, run, run, run, run, pause]) == 0
  expect short_runs([run, pause, run]) == 0
  expect short_runs([pause, run, tank, run, pause]) == 0
  expect short_runs([pause, tank, pause]) == 0
}
