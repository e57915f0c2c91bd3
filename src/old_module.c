// The C side of old_module.stet. It asks for frequencies at 1 Hz, which are the orders.
// files: legacy
// cc: -Ilegacy legacy/vibration.c -lm
#include "stet.h"
#include "vibration.h"

static BearingOrders old_module_bearing(Geometry geometry) {
  struct vib_bearing bearing = {
      .rollers = geometry.rollers,
      .roller_diameter = geometry.roller_diameter,
      .pitch_diameter = geometry.pitch_diameter,
      .contact_angle = geometry.contact_angle,
  };
  struct vib_bearing_hz hz;
  vib_bearing_frequencies(&bearing, 1, &hz);

  return (BearingOrders){
      .cage = hz.ftf,
      .roller = hz.bsf,
      .outer_race = hz.bpfo,
      .inner_race = hz.bpfi,
  };
}

static GearboxOrders old_module_gearbox(Teeth teeth, int64_t planets) {
  struct vib_gearbox gearbox = {
      .planets = planets,
      .ring_teeth = teeth.ring,
      .planet_teeth = teeth.planet,
      .sun_teeth = teeth.sun,
      .low_gear_teeth = teeth.low_gear,
      .middle_pinion_teeth = teeth.middle_pinion,
      .middle_gear_teeth = teeth.middle_gear,
      .high_pinion_teeth = teeth.high_pinion,
  };
  struct vib_gearbox_hz hz;
  vib_gearbox_frequencies(&gearbox, 1, &hz);

  return (GearboxOrders){
      .rotor = hz.rotor,
      .planet_spin = hz.planet_spin,
      .low_shaft = hz.low_shaft,
      .middle_shaft = hz.middle_shaft,
      .high_shaft = hz.high_shaft,
      .planetary_mesh = hz.planetary_mesh,
      .middle_mesh = hz.middle_mesh,
      .high_mesh = hz.high_mesh,
      .ring_tooth = hz.ring_tooth,
      .sun_tooth = hz.sun_tooth,
  };
}
