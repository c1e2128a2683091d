import ./cycles { divide }
import ./energy { Energy }
import ./readings { Job }

const run = Reading {
  job: :rooms,
  outdoor: 0,
  water: 400,
  pump: Energy { heat: 300, electricity: 90 },
}

// The split of a day that's all one cycle.
fn backup_in(day: [Reading]) -> BackupHeat {
  [cycle] = divide(day) else panic("there should be one cycle")
  cycle.backup
}

test "backup heat is only needed beyond what the compressor can make" {
  // The compressor is rated at 623 Wh a reading at -0.1 °C, so at 300 it has 323 to spare.
  helped = Reading { ..run, outdoor: -1, backup: 400 }
  flat_out = Reading { ..helped, pump: Energy { heat: 640, electricity: 200 } }
  defrosting = Reading { ..helped, defrost: :iced_coil }

  expect backup_in([helped]) == BackupHeat { uncalled_for: 323, needed: 77 }
  expect backup_in([flat_out]) == BackupHeat { needed: 400 }
  expect backup_in([defrosting]) == BackupHeat { needed: 400 }
}

test "each reading's own weather says whether its heater was needed, and not its cycle's" {
  mild = Reading { ..run, pump: Energy { heat: 640, electricity: 200 }, backup: 400 }
  frosty = Reading { ..mild, outdoor: -1, backup: 30 }
  for job in Job.all {
    for other in [-300, 300] {
      day = [mild, frosty, Reading { ..run, outdoor: other }].map(it => Reading { ..it, job })
      expect backup_in(day) == BackupHeat { uncalled_for: 400, needed: 30 }
    }
  }
}

test "the heat that a clear coil's defrost cost is made up in equal shares" {
  // The house missed 625 Wh and lost 175 more, which is 400 for each of the two other readings.
  clear = Reading { ..run, pump: Energy { heat: -175, electricity: 80 }, defrost: :clear_coil }
  flat_out = Reading {
    ..run,
    outdoor: -1,
    pump: Energy { heat: 625, electricity: 200 },
    backup: 500,
  }

  expect backup_in([Reading { ..flat_out, backup: 100 }, clear, flat_out])
    == BackupHeat { catch_up: 100 + 400, needed: 100 }

  iced = Reading { ..clear, defrost: :iced_coil }
  expect backup_in([iced, flat_out]) == BackupHeat { needed: 500 }

  // At 0 °C the timer keeps its share and nothing called for the rest, even during the defrost.
  mild = [Reading { ..clear, backup: 900 }, clear, Reading { ..flat_out, outdoor: 0, backup: 850 }]
  expect backup_in(mild) == BackupHeat { uncalled_for: 100 + 50, catch_up: 800 + 800 }
}
