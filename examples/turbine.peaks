# Peaks in Hz, with the rotor at 18 rpm.
4.24
65.4
77
140.2
537.8
