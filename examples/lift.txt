// A forklift lifts a loaded pallet. Each piece is typed once.
material w #2e1a14 #6b3f25 #93602f #bd8a47 #e3b96f  // planks
material b #2e1a14 #4f2c1d #6e4123 #92592c #b57b3d  // battens
material c #3a2418 #8a6240 #b0855a #d2a978 #eed0a0  // cardboard
material t #3a2418 #a59a84 #c9c0a8 #e8e1cb #fffbe8  // tape and lamps
material y #3d2210 #9c5a14 #d1861a #f5b625 #ffe066  // yellow paint
material u #111a33 #1f3566 #2b5299 #3f7ac9 #74b0ee  // blue paint
material s #171a26 #3c4357 #5d6880 #8a97ad #c3cedb  // steel
material k #0e0e16 #1e1f2b #2e3040 #434659 #5f6379  // rubber
shadow #3b3a4a

part box
layer x3
  ctc
  ctc
  ctc

part pallet
layer
  b..b..b
  b..b..b
  b..b..b
  b..b..b
  b..b..b
layer
  wwwwwww
  wwwwwww
  wwwwwww
  wwwwwww
  wwwwwww

// With no layers, it has the base of its first put.
model loaded_pallet
put pallet
put box at 0 1 2
put box facing east at 4 1 2 paint c=u
put box at 1 2 5

part wheel
layer x2
  k
  k

part mast
layer x11
  k...k
layer
  kkkkk

part cab
layer
  skkks
  .....
  ..k..
  s...s
layer x3
  s...s
  .....
  .....
  s...s
layer
  yyyyy
  yyyyy
  yyyyy
  yyyyy

part body
layer x2
  yyyyyyy
  yyyyyyy
  yyyyyyy
  yyyyyyy
  .sssss.
  yyyyyyy
  yyyyyyy
layer
  yyyyyyy
  yyyyyyy
  yyyyyyy
  yykkkyy
  .......
  .yyyyy.
  tyyyyyt

part truck
put body at 0 0 1
put wheel
put wheel at 6 0 0
put wheel at 0 4 0
put wheel at 6 4 0
put cab at 1 0 4
put mast at 1 -1 1

part forks
layer
  .sssss.
  .s...s.
  .s...s.
  .s...s.
  .s...s.
  .s...s.
layer x2
  .s...s.
  .......
  .......
  .......
  .......
  .......

// The forks and their load overhang the truck's base, so the anchor stays under the truck. They rise
// together through six frames.
model lifting
put truck
put forks at 0 -7 0..5
put loaded_pallet at 0 -7 0..5
