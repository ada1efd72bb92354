tub,recipe,grams
A1,Seafoam,310
A2,Sky,820
A3,Lagoon,265.5
B1,Kelly,140
B2,Fog,95
B3,Firehouse Red,600
C1,Bubblegum,220
