#include "vibration.h"

#include <math.h>

static const double pi = 3.14159265358979323846;

void vib_bearing_frequencies(const struct vib_bearing *bearing, double shaft_hz,
                             struct vib_bearing_hz *out) {
  double d = bearing->roller_diameter, pitch = bearing->pitch_diameter;
  double k = d / pitch * cos(bearing->contact_angle * pi / 180);

  out->ftf = shaft_hz / 2 * (1 - k);
  out->bsf = shaft_hz / 2 * (pitch / d) * (1 - k * k);
  out->bpfo = shaft_hz / 2 * bearing->rollers * (1 - k);
  out->bpfi = shaft_hz / 2 * bearing->rollers * (1 + k);
}

static double nameplate_ratio(double driver_teeth, double driven_teeth) {
  return round(10 * driver_teeth / driven_teeth) / 10;
}

void vib_gearbox_frequencies(const struct vib_gearbox *gearbox, double rotor_hz,
                             struct vib_gearbox_hz *out) {
  double planet_ratio = nameplate_ratio(gearbox->ring_teeth, gearbox->planet_teeth);
  double sun_ratio = nameplate_ratio(gearbox->ring_teeth, gearbox->sun_teeth);
  double middle_ratio = nameplate_ratio(gearbox->low_gear_teeth, gearbox->middle_pinion_teeth);
  double high_ratio = nameplate_ratio(gearbox->middle_gear_teeth, gearbox->high_pinion_teeth);

  out->rotor = rotor_hz;
  out->planet_spin = rotor_hz * planet_ratio;
  out->low_shaft = rotor_hz * (1 + sun_ratio);
  out->middle_shaft = out->low_shaft * middle_ratio;
  out->high_shaft = out->middle_shaft * high_ratio;

  out->planetary_mesh = rotor_hz * gearbox->ring_teeth;
  out->middle_mesh = out->low_shaft * gearbox->low_gear_teeth;
  out->high_mesh = out->middle_shaft * gearbox->middle_gear_teeth;

  out->ring_tooth = rotor_hz * gearbox->planets;
  out->sun_tooth = rotor_hz * sun_ratio * gearbox->planets;
}
