const stale_after = 30s

fn at(seconds: Int) -> MonotonicTime { MonotonicTime.distant_past() + 1s * seconds }

fn bay_after(reports: [(Str, Sight, Int)]) -> Bay {
  var bay = Bay(["a", "b"])
  for (sensor, sight, seconds) in reports { bay.record(sensor, Report { sight, at: at(seconds) }) }
  bay
}

test "a bay isn't clear until every sensor has reported" {
  expect bay_after([]).view(at(0), stale_after).silent == ["a", "b"]
  expect not bay_after([("a", :empty, 0), ("a", :empty, 1)]).view(at(1), stale_after).is_clear
  expect bay_after([("a", :empty, 0), ("b", :empty, 1)]).view(at(1), stale_after).is_clear
}

test "a bay with no sensors is never clear" { expect not Bay([]).view(at(0), stale_after).is_clear }

test "a report goes stale exactly at the limit" {
  bay = bay_after([("a", :empty, 0), ("b", :empty, 10)])
  expect bay.view(at(30) - 1us, stale_after).is_clear
  expect bay.view(at(30), stale_after)
    == View { occupied: [], empty: ["b"], silent: ["a"], is_clear: false }
}

test "an `empty` from before the last sight of a vehicle doesn't count, even in the same instant" {
  var bay = bay_after([("b", :empty, 5), ("a", :occupied, 5), ("a", :empty, 5)])
  expect not bay.view(at(5), stale_after).is_clear
  bay.record("b", Report { sight: :empty, at: at(5) })
  expect bay.view(at(5), stale_after).is_clear
}

test "a vehicle is there only while every sensor freshly sees it" {
  var bay = bay_after([("b", :empty, 0), ("a", :occupied, 10)])
  expect bay.view(at(10), stale_after).has_disagreement()
  expect not bay.view(at(10), stale_after).has_vehicle()
  expect not bay.view(at(30), stale_after).has_vehicle()
  bay.record("b", Report { sight: :occupied, at: at(30) })
  expect bay.view(at(40) - 1us, stale_after).has_vehicle()
  expect not bay.view(at(40), stale_after).has_vehicle()
}
