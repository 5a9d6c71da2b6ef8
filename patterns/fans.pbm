P1
# Overlapping fans
100 100
1000111000111100011110000111100000111000110111111111111110110001110000011110000111100011110001110001
1000111000111000011100001111000001111011111111111111111111111101111000001111000011100001110001110001
1000111000111000111100011111000011111111111111111111111111111111111100001111100011110001110001110001
1000111000110000111000011110000011111111111111111111111111111111111100000111100001110000110001110001
1000111001110001110000111100011111111111111000000000000001111111111111100011110000111000111001110001
1000110001110001110001111001111111111100000000000000000000000011111111111001111000111000111000110001
1000110001100011100001110111111111100000000000000000000000000000011111111110111000011100011000110001
1000110001100011100011111111111100000000000000000000000000000000000011111111111100011100011000110001
1001110011100111000111111111110000000000000011111111111100000000000000111111111110001110011100111001
1001110011000111000111111111000000000001111111111111111111111000000000001111111110001110001100111001
1001100011001110001111111100000000001111111100000000000011111111000000000011111111000111001100011001
1001100111001110011111111000000001111110000000000000000000000111111000000001111111100111001110011001
1001100110001100011111100000000111110000000000000000000000000000111110000000011111100011000110011001
1001100110011000111111000000011111000000000000011111100000000000001111100000001111110001100110011001
1001100100011001111110000000111100000000100000011111100000010000000011110000000111111001100010011001
1001001100110011111100000011110000000111100000011111100000011110000000111100000011111100110011001001
1001001100110111110000000111000000001111100000011111100000011111000000001110000000111110110011001001
1011001001101111100000011110000000001111110000011111100000111111000000000111100000011111011001001101
1011011001111111000000111000000000001111110000011111100000111111000000000001110000001111111001101101
1011011011111111000001110000011000000111110000011111100000111110000001100000111000001111111101101101
1010010010111110000011100000111000000111110000011111100000111110000001110000011100000111110100100101
1010010111111100000111000011111000000111110000001111000000111110000001111100001110000011111110100101
1010110111111000001110000011111100000111110000001111000000111110000011111100000111000001111110110101
1010101111110000011100000001111100000111110000001111000000111110000011111000000011100000111111010101
0010101111110000011000000001111100000011110000001111000000111100000011111000000001100000111111010100
0101001111100000110000000001111100000011111000001111000001111100000011111000000000110000011111001010
0101011111000001110001000000111110000011111000001111000001111100000111110000001000111000001111101010
0101011111000001100001000000111110000011111000001111000001111100000111110000001000011000001111101010
0100111110000011000011100000111110000011111000001111000001111100000111110000011100001100000111110010
0110111110000111000111100000011111000001111000001111000001111000001111100000011110001110000111110110
0011111100000110000111110000011111000001111000001111000001111000001111100000111110000110000011111100
0000111100001110000111110000011111000001111000001111000001111000001111100000111110000111000011110000
0111111000001100000111111000001111000001111000001111000001111000001111000001111110000011000001111110
1001111000011100000011111000001111100001111100001111000011111000011111000001111100000011100001111001
1111111000011000000011111000000111100000111100001111000011110000011110000001111100000001100001111111
0111110000011000000001111100000111100000111100001111000011110000011110000011111000000001100000111110
1011110000110000000000111100000111110000111100001111000011110000111110000011110000000000110000111101
0011110000110001000000111110000011110000111100001111000011110000111100000111110000001000110000111100
0111100000110001100000011110000011110000111100001111000011110000111100000111100000011000110000011110
0111100001100001110000011111000011110000011100001111000011100000111100001111100000111000011000011110
1111100001100011110000001111000001111000011100001111000011100001111000001111000000111100011000011111
1111100001100011111000001111100001111000011100001111000011100001111000011111000001111100011000011111
0111100001100001111100000111100001111000011110001111000111100001111000011110000011111000011000011110
1111000001100001111110000111110000111100011110001111000111100011110000111110000111111000011000001111
1111000011000000111110000011110000111100001110001111000111000011110000111100000111110000001100001111
1111000011000000011111000001111000011100001110001111000111000011100001111000001111100000001100001111
1111000011000000001111100001111000011100001110001111000111000011100001111000011111000000001100001111
1111000011000000000111100000111000011110001110001111000111000111100001110000011110000000001100001111
1111000011000100000111110000111100001110001110000110000111000111000011110000111110000010001100001111
1111000011000110000011111000011100001110000110000110000110000111000011100001111100000110001100001111
1111111011000111000001111000011110001111000111000110001110001111000111100001111000001110001101111111
1111111111110111100000111100001110000111000111000110001110001110000111000011110000011110111111111111
1111111111111111110000111110001111000111000111000110001110001110001111000111110000111111111111111111
1111111111111111110000011110000111000011000111000110001110001100001110000111100000111111111111111111
0000000111111111111110001111000011100011100111000110001110011100011100001111000111111111111110000000
0000000000001111111111100111100011100011100011000110001100011100011100011110011111111111000000000000
0000000000000001111111111011100001110001100011000110001100011000111000011101111111111000000000000000
0000000000000000001111111111110001110001100011000110001100011000111000111111111111000000000000000000
1111110000000000000011111111111000111001110011100110011100111001110001111111111100000000000000111111
1111111111100000000000111111111000111000110011100110011100110001110001111111110000000000011111111111
0000001111111100000000001111111100011100110001100110011000110011100011111111000000000011111111000000
0000000000011111100000000111111110011100111001100110011001110011100111111110000000011111100000000000
0000000000000011111000000001111110001100011001100110011001100011000111111000000001111100000000000000
1110000000000000111110000000111111000110011001100110011001100110001111110000000111110000000000000111
1110000001000000001111000000011111100110001001100110011001000110011111100000001111000000001000000111
1110000001111000000011110000001111110011001100100110010011001100111111000000111100000001111000000111
1110000001111100000000111000000011111011001100100110010011001101111100000001110000000011111000000111
1110000011111100000000011110000001111101100100110110110010011011111000000111100000000011111100000111
1110000011111100000000000111000000111111100110110110110110011111110000001110000000000011111100000111
1110000011111000000110000011100000111111110110110110110110111111110000011100000110000001111100000111
1110000011111000000111000001110000011111010010010110100100101111100000111000001110000001111100000111
1100000011111000000111110000111000001111111010010110100101111111000001110000111110000001111100000011
1100000011111000001111110000011100000111111011010110101101111110000011100000111111000001111100000011
1100000011111000001111100000001110000011111101010110101011111100000111000000011111000001111100000011
1100000011110000001111100000000110000011111101010000101011111100000110000000011111000000111100000011
1100000111110000001111100000000011000001111100101001010011111000001100000000011111000000111110000011
1100000111110000011111000000100011100000111110101001010111110000011100010000001111100000111110000011
1100000111110000011111000000100001100000111110101001010111110000011000010000001111100000111110000011
1100000111110000011111000001110000110000011111001001001111100000110000111000001111100000111110000011
1100000111100000111110000001111000111000011111011001101111100001110001111000000111110000011110000011
1100000111100000111110000011111000011000001111110000111111000001100001111100000111110000011110000011
1100000111100000111110000011111000011100001111000000001111000011100001111100000111110000011110000011
1100000111100000111100000111111000001100000111111001111110000011000001111110000011110000011110000011
1100001111100001111100000111110000001110000111100110011110000111000000111110000011111000011111000011
1100001111000001111000000111110000000110000111111111111110000110000000111110000001111000001111000011
1100001111000001111000001111100000000110000011111001111100000110000000011111000001111000001111000011
1100001111000011111000001111000000000011000011110110111100001100000000001111000001111100001111000011
1100001111000011110000011111000000100011000011110000111100001100010000001111100000111100001111000011
1100001111000011110000011110000001100011000001111001111000001100011000000111100000111100001111000011
1100001110000011110000111110000011100001100001111001111000011000011100000111110000111100000111000011
1100001110000111100000111100000011110001100001111111111000011000111100000011110000011110000111000011
1100001110000111100001111100000111110001100001111111111000011000111110000011111000011110000111000011
1100011110000111100001111000001111100001100001111001111000011000011111000001111000011110000111100011
1100011110001111000011111000011111100001100000111111110000011000011111100001111100001111000111100011
1100011100001111000011110000011111000000110000111111110000110000001111100000111100001111000011100011
1100011100001110000111100000111110000000110000111111110000110000000111110000011110000111000011100011
1100011100001110000111100001111100000000110000111111110000110000000011111000011110000111000011100011
1100011100011110000111000001111000000000110000111111110000110000000001111000001110000111100011100011
1000011100011100001111000011111000001000110000111111110000110001000001111100001111000011100011100001
1000011000011100001110000111110000011000110000111111110000110001100000111110000111000011100001100001
