// Shades run from darkest to lightest. The darkest is also the material's outline.
material w #2e1a14 #6b3f25 #93602f #bd8a47 #e3b96f  // planks
material b #2e1a14 #4f2c1d #6e4123 #92592c #b57b3d  // battens
material c #3a2418 #8a6240 #b0855a #d2a978 #eed0a0  // cardboard
material t #3a2418 #a59a84 #c9c0a8 #e8e1cb #fffbe8  // tape and labels
material y #3d2210 #9c5a14 #d1861a #f5b625 #ffe066  // yellow paint
material o #3b1512 #872a1a #b8421f #e2662a #ff9a4d  // orange paint
material u #111a33 #1f3566 #2b5299 #3f7ac9 #74b0ee  // blue paint
material s #171a26 #3c4357 #5d6880 #8a97ad #c3cedb  // steel
material k #0e0e16 #1e1f2b #2e3040 #434659 #5f6379  // rubber
shadow #3b3a4a

// Layers go from the ground up. Each is seen from above, with the front at the bottom.
model crate
layer
  bbbbbbbb
  bwwwwwwb
  bwwwwwwb
  bwwwwwwb
  bwwwwwwb
  bwwwwwwb
  bwwwwwwb
  bbbbbbbb
layer x6
  b......b
  .wwwwww.
  .wwwwww.
  .wwwwww.
  .wwwwww.
  .wwwwww.
  .wwwwww.
  b......b
layer
  bbbbbbbb
  bwwwwwwb
  bwwwwwwb
  bwwwwwwb
  bwwwwwwb
  bwwwwwwb
  bwwwwwwb
  bbbbbbbb

model pallet
layer
  b...b...b
  b...b...b
  b...b...b
  b...b...b
  b...b...b
  b...b...b
  b...b...b
  b...b...b
layer
  wwwwwwwww
  wwwwwwwww
  .........
  wwwwwwwww
  wwwwwwwww
  .........
  wwwwwwwww
  wwwwwwwww

model rack
layer
  u..............u
  ................
  ................
  ................
  ................
  u..............u
layer
  uoooooooooooooou
  ussssssssssssssu
  ussssssssssssssu
  ussssssssssssssu
  ussssssssssssssu
  uoooooooooooooou
layer x3
  u..............u
  ..cctcc..wwww...
  ..cctcc..wwww...
  ..cctcc..wwww...
  ..cctcc..wwww...
  u..............u
layer
  u..............u
  .........bbbb...
  .........bwwb...
  .........bwwb...
  .........bbbb...
  u..............u
layer x3
  u..............u
  ................
  ................
  ................
  ................
  u..............u
layer
  uoooooooooooooou
  ussssssssssssssu
  ussssssssssssssu
  ussssssssssssssu
  ussssssssssssssu
  uoooooooooooooou
layer x2
  u..............u
  ...ctc..ccccc...
  ...ctc..ttttt...
  ...ctc..ccccc...
  ........ccccc...
  u..............u
layer x2
  ................
  ........ccccc...
  ........ttttt...
  ........ccccc...
  ........ccccc...
  ................

// The rows of air at the back put the anchor under the body, and not out toward the forks.
model forklift
layer
  .......
  .......
  .......
  .......
  k.....k
  k.....k
  .......
  .......
  .......
  .......
  k.....k
  k.....k
  .......
  .s...s.
  .s...s.
  .s...s.
  .s...s.
  .s...s.
layer
  .......
  .......
  .......
  .kkkkk.
  kyyyyyk
  kyyyyyk
  .yyyyy.
  yyyyyyy
  yyyyyyy
  .yyyyy.
  kyyyyyk
  kyyyyyk
  .k...k.
  .sssss.
  .......
  .......
  .......
  .......
layer
  .......
  .......
  .......
  yyyyyyy
  yyyyyyy
  yyyyyyy
  yyyyyyy
  yyyyyyy
  .sssss.
  .sssss.
  yyyyyyy
  yyyyyyy
  .k...k.
  .s...s.
  .......
  .......
  .......
  .......
layer
  .......
  .......
  .......
  oyyyyyo
  yyyyyyy
  yyyyyyy
  yykkkyy
  ..kkk..
  .......
  .......
  .yyyyy.
  tyyyyyt
  .k...k.
  .sssss.
  .......
  .......
  .......
  .......
layer
  .......
  .......
  .......
  .yyyyy.
  .yyyyy.
  .yyyyy.
  .skkks.
  .......
  .......
  ...k...
  ...k...
  .s...s.
  .k...k.
  .......
  .......
  .......
  .......
  .......
layer x4
  .......
  .......
  .......
  .......
  .......
  .......
  .s...s.
  .......
  .......
  .......
  .......
  .s...s.
  .k...k.
  .......
  .......
  .......
  .......
  .......
layer
  .......
  .......
  .......
  .......
  .......
  .......
  .yyyyy.
  .yyyyy.
  .yyyyy.
  .yyyyy.
  .yyyyy.
  .yyyyy.
  .k...k.
  .......
  .......
  .......
  .......
  .......
layer
  .......
  .......
  .......
  .......
  .......
  .......
  ...o...
  .......
  .......
  .......
  .......
  .......
  .kkkkk.
  .......
  .......
  .......
  .......
  .......
