# The molar masses are rounded, so that the answers can be worked out by hand.

[oxides]
SiO2 = 60 non-flux
MgO = 40 flux
CaO = 56 flux
CuO = 80 flux

[ingredient Whiting]
basis = raw
loss = 44
CaO = 56

[ingredient Silica]
basis = raw
loss = 0
SiO2 = 100

[ingredient Wollastonite]
basis = fired
loss = 2
CaO = 48.3
SiO2 = 51.7

[ingredient Dolomite]
basis = raw
loss = 52
CaO = 28
MgO = 20

[ingredient Talc]
basis = raw
loss = 4
MgO = 32
SiO2 = 64

[ingredient Magnesite]
basis = raw
loss = 50
MgO = 50

[ingredient Copper oxide]
basis = fired
loss = 0
CuO = 100
