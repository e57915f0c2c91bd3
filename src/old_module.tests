// These tests call the real C code.

fn is_near(actual: F64, expected: F64, error: F64 = 1e-12) -> Bool {
  (actual - expected).abs() <= error * expected
}

test "a 6205 ball bearing has the orders that are published for it" {
  orders = OldModule.bearing(Geometry {
    rollers: 9,
    roller_diameter: 0.3126,
    pitch_diameter: 1.537,
    contact_angle: 0.0,
  })

  expect is_near(orders.cage, 0.39828, 1e-4)
  expect is_near(2.0 * orders.roller, 4.7135, 1e-4)
  expect is_near(orders.outer_race, 3.5848, 1e-4)
  expect is_near(orders.inner_race, 5.4152, 1e-4)
}

test "the contact angle is in degrees" {
  orders = OldModule.bearing(Geometry {
    rollers: 10,
    roller_diameter: 20.0,
    pitch_diameter: 100.0,
    contact_angle: 60.0,
  })

  expect is_near(orders.cage, 0.45) and is_near(orders.roller, 2.475)
  expect is_near(orders.outer_race, 4.5) and is_near(orders.inner_race, 5.5)
}

test "each roller passes one race or the other in each turn" (geometry: Geometry) {
  orders = OldModule.bearing(geometry)
  expect is_near(orders.outer_race + orders.inner_race, F64(geometry.rollers))
  expect orders.cage <= 0.5
}

test "the gearbox's ratios are rounded to one place" {
  teeth = Teeth {
    ring: 99,
    planet: 39,
    sun: 21,
    low_gear: 82,
    middle_pinion: 23,
    middle_gear: 88,
    high_pinion: 22,
  }

  orders = OldModule.gearbox(teeth, 3)
  expect orders.rotor == 1.0 and is_near(orders.planet_spin, 2.5)
  expect is_near(orders.low_shaft, 5.7)
  expect is_near(orders.middle_shaft, 5.7 * 3.6)
  expect is_near(orders.high_shaft, 5.7 * 3.6 * 4.0)
  expect is_near(orders.planetary_mesh, 99.0)
  expect is_near(orders.middle_mesh, 5.7 * 82.0)
  expect is_near(orders.high_mesh, 5.7 * 3.6 * 88.0)
  expect is_near(orders.ring_tooth, 3.0) and is_near(orders.sun_tooth, 3.0 * 4.7)
}

test "any tooth counts give orders that are finite" (teeth: Teeth, planets: Count) {
  expect OldModule.gearbox(teeth, planets).high_mesh.is_finite()
}

test "a ratio that's a tie is rounded up" {
  // These are 4.25, 6.25, 1.25 and 0.05. Rounding to even would take each of them down.
  teeth = Teeth {
    ring: 425,
    planet: 100,
    sun: 68,
    low_gear: 25,
    middle_pinion: 20,
    middle_gear: 1,
    high_pinion: 20,
  }

  orders = OldModule.gearbox(teeth, 3)
  expect is_near(orders.planet_spin, 4.3) and is_near(orders.low_shaft, 7.3)
  expect is_near(orders.middle_shaft, 7.3 * 1.3) and is_near(orders.high_shaft, 7.3 * 1.3 * 0.1)
}

// A ratio as the nameplate has it, rounded with integers alone.
fn nameplate(driver: Int, driven: Int) -> F64 { F64((20 * driver + driven) / (2 * driven)) / 10.0 }

test "ratios of up to 200 teeth are rounded as integers would round them" {
  for driver in 1..=200 {
    for driven in 1..=50 {
      // Each stage has a different ratio, so that a mix-up between them shows.
      teeth = Teeth {
        ring: driver,
        planet: driven,
        sun: driven + 50,
        low_gear: 201 - driver,
        middle_pinion: driven + 100,
        middle_gear: driver,
        high_pinion: driven + 150,
      }

      orders = OldModule.gearbox(teeth, 3)
      low = 1.0 + nameplate(teeth.ring, teeth.sun)
      middle = low * nameplate(teeth.low_gear, teeth.middle_pinion)
      expect is_near(orders.planet_spin, nameplate(teeth.ring, teeth.planet))
      expect is_near(orders.low_shaft, low) and is_near(orders.middle_shaft, middle)
      expect is_near(orders.high_shaft, middle * nameplate(teeth.middle_gear, teeth.high_pinion))
    }
  }
}
