recipe,fabric,color
Harbor Teal,White cotton,50 -33 -11
Harbor Teal,Black cotton,47 -28 -10
Harbor Teal,Gray heather,48 -30 -10
Lagoon,White cotton,52 -38 -5
Lagoon,Black cotton,48.5 -32 -6.5
Swim Club Teal,White cotton,48 -30 -9
Swim Club Teal,Black cotton,24 -12 -6
Swim Club Teal,Gray heather,37 -22 -8
Brewery Teal,White cotton,47 -29 -14
Brewery Teal,Black cotton,44 -25 -13
Seafoam,White cotton,80 -24 -2
Seafoam,Black cotton,74 -21 -3
Seafoam,Gray heather,77 -22 -3
Sky,White cotton,68 -16 -32
Sky,Black cotton,63 -14 -30
Deep Sea,White cotton,36 -21 -17
Deep Sea,Black cotton,31 -16 -14
Kelly,White cotton,55 -52 30
Kelly,Black cotton,48 -43 24
Kelly,Gray heather,51 -47 27
Varsity Royal,White cotton,36 12 -56
Varsity Royal,Black cotton,32 9 -47
Varsity Royal,Gray heather,34 10 -51
Gold,White cotton,81 15 78
Gold,Black cotton,73 10 66
Gold,Gray heather,77 12 72
Firehouse Red,White cotton,47 68 48
Firehouse Red,Black cotton,40 57 37
Firehouse Red,Gray heather,43 62 42
Bubblegum,White cotton,74 41 -6
Bubblegum,Black cotton,69 36 -7
Plum,White cotton,37 42 -28
Plum,Gray heather,35 38 -26
Fog,White cotton,76 0 -2
Fog,Black cotton,71 -1 -3
