// These tests call the real C code.

fn is_near(actual: F64, expected: F64, error: F64 = 1e-12) -> Bool {
  (actual - expected).abs() <= error * expected
}

test "a 6205 ball bearing has the orders that are published for it" {
  orders = OldModule.bearing(Geometry {
    rollers: 9,
    roller_diameter: 0.3126,
    pitch_diameter: 1.537,
    contact_angle: 0.0,
  })

  expect is_near(orders.cage, 0.39828, 1e-4)
  expect is_near(2.0 * orders.roller, 4.7135, 1e-4)
  expect is_near(orders.outer_race, 3.5848, 1e-4)
  expect is_near(orders.inner_race, 5.4152, 1e-4)
}

test "the contact angle is in degrees" {
  orders = OldModule.bearing(Geometry {
    rollers: 10,
    roller_diameter: 20.0,
    pitch_diameter: 100.0,
    contact_angle: 60.0,
  })

  expect is_near(orders.cage, 0.45) and is_near(orders.roller, 2.475)
  expect is_near(orders.outer_race, 4.5) and is_near(orders.inner_race, 5.5)
}

test "each roller passes one race or the other in each turn" (geometry: Geometry) {
  orders = OldModule.bearing(geometry)
  expect is_near(orders.outer_race + orders.inner_race, F64(geometry.rollers))
  expect orders.cage <= 0.5
}

test "the gearbox's ratios are rounded to one place" {
  teeth = Teeth {
    ring: 99,
    planet: 39,
    sun: 21,
    low_gear: 82,
    middle_pinion: 23,
    middle_gear: 88,
    high_pinion: 22,
  }

  orders = OldModule.gearbox(teeth, 3)
  expect orders.rotor == 1.0 and is_near(orders.planet_spin, 2.5)
  expect is_near(orders.low_shaft, 5.7)
  expect is_near(orders.middle_shaft, 5.7 * 3.6)
  expect is_near(orders.high_shaft, 5.7 * 3.6 * 4.0)
  expect is_near(orders.planetary_mesh, 99.0)
  expect is_near(orders.middle_mesh, 5.7 * 82.0)
  expect is_near(orders.high_mesh, 5.7 * 3.6 * 88.0)
  expect is_near(orders.ring_tooth, 3.0) and is_near(orders.sun_tooth, 3.0 * 4.7)
}

test "any tooth counts give orders that are finite" (teeth: Teeth, planets: Count) {
  expect OldModule.gearbox(teeth, planets).high_mesh.is_finite()
}
