recipe,ink,parts
Harbor Teal,Mixing White,46
Harbor Teal,Process Blue,31
Harbor Teal,Green,21.5
Harbor Teal,Black,1.5
Lagoon,Mixing White,40
Lagoon,Green,42
Lagoon,Process Blue,18
Swim Club Teal,Clear Base,55
Swim Club Teal,Process Blue,27
Swim Club Teal,Yellow,18
Brewery Teal,Mixing White,38
Brewery Teal,Process Blue,40
Brewery Teal,Yellow,20
Brewery Teal,Black,2
Seafoam,Mixing White,88
Seafoam,Green,8
Seafoam,Process Blue,4
Sky,Mixing White,75
Sky,Process Blue,25
Deep Sea,Mixing White,20
Deep Sea,Marine Blue,45
Deep Sea,Green,35
Kelly,Mixing White,15
Kelly,Yellow,55
Kelly,Process Blue,30
Varsity Royal,Mixing White,22
Varsity Royal,Marine Blue,70
Varsity Royal,Violet,8
Gold,Mixing White,20
Gold,Yellow,71
Gold,Orange,9
Firehouse Red,Red,82
Firehouse Red,Orange,12
Firehouse Red,Mixing White,6
Bubblegum,Mixing White,84
Bubblegum,Magenta,16
Plum,Mixing White,25
Plum,Magenta,40
Plum,Violet,35
Fog,Mixing White,97.5
Fog,Black,2.5
