P1
# A woven trellis
51 71
111100000000000000000111111111000000000000000001111
111100000000000000001111111110000000000000000001111
111000000000000000011111111100010000000000000000111
110000000000000000111111111100111000000000000000011
100000000000000000111111111001111000000000000000001
100000000000000001111111110001111100000000000000001
000000000000000011111111100011111110000000000000000
000000000000000011111111100111111110000000000000000
000000000000000111111111000111111111000000000000000
000000000000001111111110000011111111100000000000000
000000000000011111111110000011111111110000000000000
000000000000011111111100000001111111110000000000000
000000000000111111111000000000111111111000000000000
000000000001111111110000000000011111111100000000000
000000000011111111110000000000011111111110000000000
000000000011111111100000000000001111111110000000000
000000000111111111000000000000000111111111000000000
000000001111111111000000000000000111111111100000000
000000001111111110000000000000000011111111100000000
000000011111111100000000000000000001111111110000000
000000111111111000000000000000000000111111111000000
000001111111111000000000000000000000111111111100000
000001111111110000000000000000000000011111111100000
000011111111100000000000000000000000001111111110000
000111111111000000000000000000000000000111111111000
000111111111000000000000000000000000000111111111000
001111111110000000000000000000000000000011111111100
011111111100000000000000000000000000000001111111110
001111111100000000000000000000000000000001111111111
000111111000000000000000010000000000000000111111111
100011110000000000000000010000000000000000011111111
110011100000000000000000111000000000000000001111111
110001100000000000000001111100000000000000001111111
111000000000000000000011111110000000000000000111111
111100000000000000000011111110000000000000000011111
111110000000000000000111111111000000000000000011111
111110000000000000000011111110000000000000000001111
111111000000000000000011111110000000000000000000111
111111100000000000000001111100000000000000001100011
111111100000000000000000111000000000000000001110011
111111110000000000000000010000000000000000011110001
111111111000000000000000010000000000000000111111000
111111111100000000000000000000000000000001111111100
011111111100000000000000000000000000000001111111110
001111111110000000000000000000000000000011111111100
000111111111000000000000000000000000000111111111000
000111111111000000000000000000000000000111111111000
000011111111100000000000000000000000001111111110000
000001111111110000000000000000000000011111111100000
000001111111111000000000000000000000111111111100000
000000111111111000000000000000000000111111111000000
000000011111111100000000000000000001111111110000000
000000001111111110000000000000000011111111100000000
000000001111111111000000000000000111111111100000000
000000000111111111000000000000000111111111000000000
000000000011111111100000000000001111111110000000000
000000000011111111110000000000011111111110000000000
000000000001111111110000000000011111111100000000000
000000000000111111111000000000111111111000000000000
000000000000011111111100000001111111110000000000000
000000000000011111111110000011111111110000000000000
000000000000001111111110000011111111100000000000000
000000000000000111111111000111111111000000000000000
000000000000000011111111001111111110000000000000000
000000000000000011111110001111111110000000000000000
100000000000000001111100011111111100000000000000001
100000000000000000111100111111111000000000000000001
110000000000000000111001111111111000000000000000011
111000000000000000010001111111110000000000000000111
111100000000000000000011111111100000000000000001111
111100000000000000000111111111000000000000000001111
