# A wind turbine gearbox with one planetary stage and two parallel stages.
shaft rotor
shaft planets on rotor copies 3
shaft low
shaft middle
shaft high
input rotor

gear ring on housing teeth 99 internal
gear planet on planets teeth 39
gear sun on low teeth 21
mesh ring planet
mesh planet sun

gear low-gear on low teeth 82
gear middle-pinion on middle teeth 23
mesh low-gear middle-pinion

gear middle-gear on middle teeth 88
gear high-pinion on high teeth 22
mesh middle-gear high-pinion
