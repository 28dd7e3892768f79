ar
zero one two few many other
012ffffffffmmmmmmmmmmmmmmmmmmmmmmmmmmmmmmmmmmmmmmmmmmmmmmmmmmmmmmmmmmmmmmmmmmmmmmmmmmmmmmmmmmmmmmmmm
...ffffffffmmmmmmmmmmmmmmmmmmmmmmmmmmmmmmmmmmmmmmmmmmmmmmmmmmmmmmmmmmmmmmmmmmmmmmmmmmmmmmmmmmmmmmmmm
..m.........

bg da nl nl-BE en en-AU en-GB fi gl de de-AT de-CH el hu nb sw sv tr
one other
.1..................................................................................................
....................................................................................................
............

ca it es es-AR es-MX
one many other
.1..................................................................................................
....................................................................................................
...m....mmmm

zh zh-TW id ja ko th vi
other
....................................................................................................
....................................................................................................
............

cs sk
one few many other
.1fff...............................................................................................
....................................................................................................
............

fr fr-BE fr-CA pt pt-BR
one many other
11..................................................................................................
....................................................................................................
...m....mmmm

he
one two other
.12.................................................................................................
....................................................................................................
............

hi fa
one other
11..................................................................................................
....................................................................................................
............

ga
one two few many other
.12ffffmmmm.........................................................................................
....................................................................................................
............

pl
one few many other
m1fffmmmmmmmmmmmmmmmmmfffmmmmmmmfffmmmmmmmfffmmmmmmmfffmmmmmmmfffmmmmmmmfffmmmmmmmfffmmmmmmmfffmmmmm
mmfffmmmmmmmmmmmmmmmmmfffmmmmmmmfffmmmmmmmfffmmmmmmmfffmmmmmmmfffmmmmmmmfffmmmmmmmfffmmmmmmmfffmmmmm
mmmmmfmmmmmm

ro
one few other
f1ffffffffffffffffff................................................................................
.fffffffffffffffffff................................................................................
....ff......

ru uk
one few many other
m1fffmmmmmmmmmmmmmmmm1fffmmmmmm1fffmmmmmm1fffmmmmmm1fffmmmmmm1fffmmmmmm1fffmmmmmm1fffmmmmmm1fffmmmmm
m1fffmmmmmmmmmmmmmmmm1fffmmmmmm1fffmmmmmm1fffmmmmmm1fffmmmmmm1fffmmmmmm1fffmmmmmm1fffmmmmmm1fffmmmmm
mmmm1fmmmmmm

sl
one two few other
.12ff...............................................................................................
.12ff...............................................................................................
....12......

cy
zero one two few many other
012f..m.............................................................................................
....................................................................................................
............
