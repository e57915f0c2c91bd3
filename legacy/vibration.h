/* Vibration frequencies of a three-stage wind turbine gearbox and its bearings. All are in Hz. */
#ifndef VIBRATION_H
#define VIBRATION_H

struct vib_bearing {
  long long rollers;
  double roller_diameter;
  double pitch_diameter;
  double contact_angle; /* degrees */
};

struct vib_bearing_hz {
  double ftf;  /* the cage, relative to the outer race */
  double bsf;  /* a roller, about its own axis */
  double bpfo; /* rollers passing a point on the outer race */
  double bpfi; /* rollers passing a point on the inner race */
};

/* The rotor turns the planet carrier inside a fixed ring. The sun is on the low-speed shaft, which
   drives the middle shaft, which drives the high-speed shaft. */
struct vib_gearbox {
  long long planets;
  long long ring_teeth, planet_teeth, sun_teeth;
  long long low_gear_teeth, middle_pinion_teeth;
  long long middle_gear_teeth, high_pinion_teeth;
};

struct vib_gearbox_hz {
  double rotor;
  double planet_spin; /* relative to the carrier */
  double low_shaft, middle_shaft, high_shaft;
  double planetary_mesh, middle_mesh, high_mesh;
  double ring_tooth, sun_tooth; /* one damaged tooth, meeting each planet in turn */
};

void vib_bearing_frequencies(const struct vib_bearing *bearing, double shaft_hz,
                             struct vib_bearing_hz *out);

/* Each ratio is rounded to one decimal place, as it is on the nameplate. */
void vib_gearbox_frequencies(const struct vib_gearbox *gearbox, double rotor_hz,
                             struct vib_gearbox_hz *out);

#endif
