P1
# Flowers in an ogee lattice
90 130
111001111111111111111000000000000000000100111111001000000000000000000111111111111111100111
111001111111111111111000000000000000000100111111001000000000000000000111111111111111100111
110001111111111111110000000000000000001100111111001100000000000000000011111111111111100011
100001111111111111110000000000000000001000111111000100000000000000000011111111111111100001
000011111111111111100000000000000000001001111111100100000000000000000001111111111111110000
000111111111111110000000000000000000001001110011100100000000000000000000011111111111111000
011110000000000000000000000000000000011001110011100110000000000000000000000000000000011110
111110000000000000000000000000000000010011110011110010000000000000000000000000000000011111
111110000000000000000000000000000000010011100001110010000000000000000000000000000000011111
111110000000000000000000000000000000100011100001110001000000000000000000000000000000011111
111110000000000000000000000000000001100111100001111001100000000000000000000000000000011111
111110000000000000000000000000000001001111001100111100100000000000000000000000000000011111
111110000000000000000000000000000011001111001100111100110000000000000000000000000000011111
111110000000000000000000000000000110011110011110011110011000000000000000000000000000011111
111110000000000000000000000000000100011100010010001110001000000000000000000000000000011111
111110000000000000000000000000001000111100110011001111000100000000000000000000000000011111
111110000000000000000000000000011001111000100001000111100110000000000000000000000000011111
111110000000000000000000000000110011110001000000100011110011000000000000000000000000011111
111110000000000000000000000001100011110011000000110011110001100000000000000000000000011111
111110000000000000000000000001000111100110000000011001111000100000000000000000000000011111
111100000000000000000000000010001111000100000000001000111100010000000000000000000000001111
111100000000000000000000000100011110001000000000000100011110001000000000000000000000001111
111100000000000000000000001000111100011000000000000110001111000100000000000000000000001111
111000000000000000000000010001111000110000000000000011000111100010000000000000000000000111
110000000000000000000000100011111001100000000000000001100111110001000000000000000000000011
000000000000000000000001000111110011000000000000000000110011111000100000000000000000000000
000000000000000000000010001111100110000000000000000000011001111100010000000000000000000000
000000000000000000000100011111000100000000000000000000001000111110001000000000000000000000
000000000000000000001000111110001000000000000000000000000100011111000100000000000000000000
000000000000000000010001111100010000000000000000000000000010001111100010000000000000000000
000000000000000000100011111000100000000000000000000000000001000111110001000000000000000000
000000000000000001000111110001000000000000000000000000000000100011111000100000000000000000
000000000000000010001111100010000000000000000000000000000000010001111100010000000000000000
000000000000000100011111000100000000000000000000000000000000001000111110001000000000000000
000000000000001000111110001000000000000000000000000000000000000100011111000100000000000000
000000000000010001111100010000000000000000000000000000000000000010001111100010000000000000
000000000000100011111000100000000000000000000000000000000000000001000111110001000000000000
000000000001000111110001000000000000000000000000000000000000000000100011111000100000000000
000000000011001111100010000000000000000000000000000000000000000000010001111100110000000000
000000000110011111000100000000000000000000000000000000000000000000001000111110011000000000
000000001100111110001000000000000000000000001100000000000000000000000100011111001100000000
000000011000111100010000000000000000000000011110000000000000000000000010001111000110000000
000000110001111000100000000000000000000000111111000000000000000000000001000111100011000000
000000100011110001000000000000000000000000111111000000000000000000000000100011110001000000
000001000111100010000000000000000000000000111111000000000000000000000000010001111000100000
000011001111000100000000000000000000000000111111000000000000000000000000001000111100110000
000110011110001100000000000000010000000000111111000000000010000000000000001100011110011000
000100011110011000000000000000111110000001111111100000011111000000000000000110011110001000
001000111100110000000000000000111111000001111111100000111111000000000000000011001111000100
011001111000100000000000000000111111100001111111100001111111000000000000000001000111100110
010001110001000000000000000000111111110001111111100011111111000000000000000000100011100010
110011110011000000000000000000111111111001111111100111111111000000000000000000110011110011
100111100110000000000000000000111111111100111111001111111111000000000000000000011001111001
100111100100000000000000000000011111111100111111001111111110000000000000000000001001111001
001111001100000000000000000000011111111110111111011111111110000000000000000000001100111100
001110001000000000000000000000001111111110111111011111111100000000000000000000000100011100
001110010000000000000000000000000111111111111111111111111000000000000000000000000010011100
011110010000000000000000000000000011111111111111111111110000000000000000000000000010011110
011100110000000000000000000000000001111111110011111111100000000000000000000000000011001110
011100100000000000000000000000000000111111000000111111000000000000000000000000000001001110
111100100000000000000000000000000000011110000000011110000000000000000000000000000001001111
111000100000000000000000000111111111111100001100001111111111111000000000000000000001000111
111001100000000000000000011111111111111100011110001111111111111110000000000000000001100111
111001000000000000000000111111111111111100111111001111111111111111000000000000000000100111
111001000000000000000000111111111111111100111111001111111111111111000000000000000000100111
111001000000000000000000111111111111111100111111001111111111111111000000000000000000100111
111001000000000000000000111111111111111100111111001111111111111111000000000000000000100111
111001100000000000000000011111111111111100011110001111111111111110000000000000000001100111
111000100000000000000000000111111111111100001100001111111111111000000000000000000001000111
111100100000000000000000000000000000011110000000011110000000000000000000000000000001001111
011100100000000000000000000000000000111111000000111111000000000000000000000000000001001110
011100110000000000000000000000000001111111110011111111100000000000000000000000000011001110
011110010000000000000000000000000011111111111111111111110000000000000000000000000010011110
001110010000000000000000000000000111111111111111111111111000000000000000000000000010011100
001110001000000000000000000000001111111110111111011111111100000000000000000000000100011100
001111001100000000000000000000011111111110111111011111111110000000000000000000001100111100
100111100100000000000000000000011111111100111111001111111110000000000000000000001001111001
100111100110000000000000000000111111111100111111001111111111000000000000000000011001111001
110011110011000000000000000000111111111001111111100111111111000000000000000000110011110011
010001110001000000000000000000111111110001111111100011111111000000000000000000100011100010
011001111000100000000000000000111111100001111111100001111111000000000000000001000111100110
001000111100110000000000000000111111000001111111100000111111000000000000000011001111000100
000100011110011000000000000000111110000001111111100000011111000000000000000110011110001000
000110011110001100000000000000010000000000111111000000000010000000000000001100011110011000
000011001111000100000000000000000000000000111111000000000000000000000000001000111100110000
000001000111100010000000000000000000000000111111000000000000000000000000010001111000100000
000000100011110001000000000000000000000000111111000000000000000000000000100011110001000000
000000110001111000100000000000000000000000111111000000000000000000000001000111100011000000
000000011000111100010000000000000000000000011110000000000000000000000010001111000110000000
000000001100111110001000000000000000000000001100000000000000000000000100011111001100000000
000000000110011111000100000000000000000000000000000000000000000000001000111110011000000000
000000000011001111100010000000000000000000000000000000000000000000010001111100110000000000
000000000001000111110001000000000000000000000000000000000000000000100011111000100000000000
000000000000100011111000100000000000000000000000000000000000000001000111110001000000000000
000000000000010001111100010000000000000000000000000000000000000010001111100010000000000000
000000000000001000111110001000000000000000000000000000000000000100011111000100000000000000
000000000000000100011111000100000000000000000000000000000000001000111110001000000000000000
000000000000000010001111100010000000000000000000000000000000010001111100010000000000000000
000000000000000001000111110001000000000000000000000000000000100011111000100000000000000000
000000000000000000100011111000100000000000000000000000000001000111110001000000000000000000
000000000000000000010001111100010000000000000000000000000010001111100010000000000000000000
000000000000000000001000111110001000000000000000000000000100011111000100000000000000000000
000000000000000000000100011111000100000000000000000000001000111110001000000000000000000000
000000000000000000000010001111100110000000000000000000011001111100010000000000000000000000
000000000000000000000001000111110011000000000000000000110011111000100000000000000000000000
110000000000000000000000100011111001100000000000000001100111110001000000000000000000000011
111000000000000000000000010001111000110000000000000011000111100010000000000000000000000111
111100000000000000000000001000111100011000000000000110001111000100000000000000000000001111
111100000000000000000000000100011110001000000000000100011110001000000000000000000000001111
111100000000000000000000000010001111000100000000001000111100010000000000000000000000001111
111110000000000000000000000001000111100110000000011001111000100000000000000000000000011111
111110000000000000000000000001100011110011000000110011110001100000000000000000000000011111
111110000000000000000000000000110011110001000000100011110011000000000000000000000000011111
111110000000000000000000000000011001111000100001000111100110000000000000000000000000011111
111110000000000000000000000000001000111100110011001111000100000000000000000000000000011111
111110000000000000000000000000000100011100010010001110001000000000000000000000000000011111
111110000000000000000000000000000110011110011110011110011000000000000000000000000000011111
111110000000000000000000000000000011001111001100111100110000000000000000000000000000011111
111110000000000000000000000000000001001111001100111100100000000000000000000000000000011111
111110000000000000000000000000000001100111100001111001100000000000000000000000000000011111
111110000000000000000000000000000000100011100001110001000000000000000000000000000000011111
111110000000000000000000000000000000010011100001110010000000000000000000000000000000011111
111110000000000000000000000000000000010011110011110010000000000000000000000000000000011111
011110000000000000000000000000000000011001110011100110000000000000000000000000000000011110
000111111111111110000000000000000000001001110011100100000000000000000000011111111111111000
000011111111111111100000000000000000001001111111100100000000000000000001111111111111110000
100001111111111111110000000000000000001000111111000100000000000000000011111111111111100001
110001111111111111110000000000000000001100111111001100000000000000000011111111111111100011
111001111111111111111000000000000000000100111111001000000000000000000111111111111111100111
111001111111111111111000000000000000000100111111001000000000000000000111111111111111100111
