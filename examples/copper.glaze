[base]
Whiting = 50
Silica = 60

[additions]
Copper oxide = 4.00
