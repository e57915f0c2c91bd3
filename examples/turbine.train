# A wind turbine gearbox with one planetary stage and two parallel stages.
shaft rotor
shaft planets on rotor copies 3
shaft low
shaft middle
shaft high
input rotor

gear ring on housing teeth 99 internal
gear planet on planets teeth 39
gear sun on low teeth 21
mesh ring planet
mesh planet sun

gear low-gear on low teeth 82
gear middle-pinion on middle teeth 23
mesh low-gear middle-pinion

gear middle-gear on middle teeth 88
gear high-pinion on high teeth 22
mesh middle-gear high-pinion

bearing planet on planets rollers 17 diameter 38 pitch 262 angle 0
bearing middle on middle rollers 19 diameter 27 pitch 211 angle 12
bearing high on high rollers 14 diameter 28 pitch 155 angle 0

# Which gears the old module's formulas are about.
old-layout ring planet sun low-gear middle-pinion middle-gear high-pinion
