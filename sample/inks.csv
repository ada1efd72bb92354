ink,grams
Mixing White,9200
Clear Base,4000
Black,2600
Yellow,3100
Orange,850
Red,1900
Magenta,640
Violet,0
Marine Blue,1450
Process Blue,2200
Green,120
