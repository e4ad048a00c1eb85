// What a bay's sensors have reported, and what can be concluded from it.

pub type Sight = occupied | empty

pub data Report { sight: Sight, at: MonotonicTime }

pub type Bay {
  pub readonly reports: Map<Text, Report?>,  // Each sensor's latest, by its name.

  // The sensors that have reported the bay empty since any of them last saw a vehicle. Another's
  // `empty` may be recent, but it says nothing about whether that vehicle has gone.
  pub readonly cleared_by: Set<Text> = Set(),
}

pub fn Bay.new(sensors: [Text]) -> Bay {
  // Every sensor is silent until it reports.
  claim every sensor in sensors { result.reports.has(sensor) }
  claim every _, latest in result.reports { latest is none }

  var reports = Map<Text, Report?>()
  for sensor in sensors { reports[sensor] = none }
  Bay { reports }
}

pub fn Bay.record(edit self, sensor: Str, report: Report) {
  require @reports.has(sensor)

  // A sensor speaks only for itself.
  claim @reports.get(sensor) is some(latest) and latest == report
  claim every other: Text {
    other == sensor or @reports.get(other) == (old @reports).get(other)
  }

  // Once any sensor sees a vehicle, each of them has to report the bay empty again.
  claim every any_sensor: Text {
    @cleared_by.has(any_sensor)
      == (report.sight is :empty and (any_sensor == sensor or (old @cleared_by).has(any_sensor)))
  }

  @reports[sensor] = report
  match report.sight {
    :occupied => @cleared_by.clear()
    :empty => @cleared_by.add(sensor)
  }
}

// A bay's sensors, by what they see at one moment.
pub data View {
  occupied: List<Text>,
  empty: List<Text>,
  silent: List<Text>,  // Their last report is stale, or they've made none.
  is_clear: Bool,      // Every sensor has freshly reported that the bay is empty.
}

pub fn Bay.view(self, now: MonotonicTime, stale_after: Duration) -> View {
  claim result.is_clear
    == (@reports.size > 0 and every sensor, latest in @reports {
      freshly_says(latest, :empty, now, stale_after) and @cleared_by.has(sensor)
    })

  claim result.has_vehicle()
    == (@reports.size > 0
      and every _, latest in @reports { freshly_says(latest, :occupied, now, stale_after) })

  // Each sensor is listed under what it sees, or else as silent.
  claim every sensor, latest in @reports {
    result.occupied.has(sensor) == freshly_says(latest, :occupied, now, stale_after)
      and result.empty.has(sensor) == freshly_says(latest, :empty, now, stale_after)
      and result.silent.has(sensor) == not (result.occupied.has(sensor) or result.empty.has(sensor))
  }

  // Nobody else is listed.
  claim every name: Text {
    @reports.has(name)
      or not (result.occupied.has(name) or result.empty.has(name) or result.silent.has(name))
  }

  // A bay is never called clear while a sensor sees a vehicle or is silent.
  claim if result.is_clear { result.occupied.is_empty() and result.silent.is_empty() }

  var view = View { occupied: [], empty: [], silent: [], is_clear: not @reports.is_empty() }
  for sensor, report in @reports {
    sight = fresh_sight(report, now, stale_after)
    match sight {
      some(:occupied) => view.occupied.push(sensor)
      some(:empty) => view.empty.push(sensor)
      none => view.silent.push(sensor)
    }

    if sight != :empty or not @cleared_by.has(sensor) { view.is_clear = false }
  }

  view
}

spec fn freshly_says(
  latest: Report?,
  sight: Sight,
  now: MonotonicTime,
  stale_after: Duration,
) -> Bool {
  latest is some(report) and report.sight == sight and now - report.at < stale_after
}

fn fresh_sight(latest: Report?, now: MonotonicTime, stale_after: Duration) -> Sight? {
  report = try latest
  if now - report.at < stale_after { report.sight } else { none }
}

// No sensor is believed without all the others, since it may only have seen someone walk by.
pub fn View.has_vehicle(self) -> Bool {
  not @occupied.is_empty() and @empty.is_empty() and @silent.is_empty()
}

pub fn View.has_disagreement(self) -> Bool { not @occupied.is_empty() and not @empty.is_empty() }
