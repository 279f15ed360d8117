# A dove that flies to the right. Each point is x,y, and y runs down the page.
100,44 92,40 90,35 86,32 81,31 76,33 72,38 67,43     # beak and head
66,32 62,22 55,13 45,6 32,1 18,0                     # front of the upper wing
23,8 30,12 23,14 28,21 36,24 30,27 35,33 42,35 38,39 43,45 46,47  # its feathers
36,52 24,52 12,49 0,44 4,54 16,61 6,67 1,77 14,73 26,67 36,66     # back and forked tail
46,69 44,77 39,85 30,93 44,91 55,85 63,77 67,68      # lower wing
75,64 82,58 87,51 91,47                              # breast
