# Leach's 4-3-2-1, with iron for a celadon. The analyses are typical ones: use your supplier's.

[base]
Potash feldspar = 40
Silica = 30
Whiting = 20
Kaolin = 10

[additions]
Red iron oxide = 1.5

[oxides]
Na2O = 61.979 flux
K2O = 94.196 flux
CaO = 56.077 flux
Al2O3 = 101.961 non-flux
SiO2 = 60.084 non-flux
Fe2O3 = 159.688 non-flux

[ingredient Potash feldspar]
basis = raw
loss = 0.3
SiO2 = 68.5
Al2O3 = 17
K2O = 10
Na2O = 3
CaO = 0.3
Fe2O3 = 0.1

[ingredient Silica]
basis = raw
loss = 0
SiO2 = 100

[ingredient Whiting]
basis = raw
loss = 43.97
CaO = 56.03

# These percentages are of what's left after firing, so they total 100 without the loss.
[ingredient Kaolin]
basis = fired
loss = 13.96
SiO2 = 54.1
Al2O3 = 45.9

[ingredient Red iron oxide]
basis = raw
loss = 0
Fe2O3 = 100
