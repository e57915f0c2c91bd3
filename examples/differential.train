# A power split: the rotor turns the carrier, and also turns the ring backward through a layshaft.
# No stage can be worked out by itself, and the old module can't describe this layout.
shaft rotor
shaft planets on rotor copies 3
shaft annulus
shaft lay
shaft output
input rotor

gear ring on annulus teeth 99 internal
gear planet on planets teeth 39
gear sun on output teeth 21
mesh ring planet
mesh planet sun

gear drive on rotor teeth 47
gear lay-in on lay teeth 29
gear lay-out on lay teeth 31
gear return on annulus teeth 107 internal
mesh drive lay-in
mesh lay-out return

bearing output on output in rotor rollers 16 diameter 22 pitch 160 angle 0
