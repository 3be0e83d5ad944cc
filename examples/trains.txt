T   9512      1 2024-12-15 2025-12-13 0111110011111001111100111110011111001111100111110011111001111100111110011111001111100111110011111001111100111110011111001111100111110011111001111100111110011111001111100111110011111001111100111110011111001111100111110011111001111100111110011111001111100111110011111001111100111110011111001111100111110011111001111100111110011111001111100111110011111001111100111110
T    671      1 2024-12-15 2025-12-13 1111111111111111111111111111111111111111111111111111111111111111111111111111111111111111111111111111111111111111111111111111111111111111111111111111111111111111111111111111111111111111111111111111111111111111111111111111111111111111111111111111111111111111111111111111111111111111111111111111111111111111111111111111111111111111111111111111111111111111111111111111
T   9520      1 2024-12-15 2025-12-13 0111110010001001101100111110011111001111100111110011111001111100111110011111001111100111110011111001111100111110011111001111000011110011101001110100111110011111001111100111110011111001111100111110011111001111100111110011111001111100111110011111001111100111110011111001111100111110011111001111100111110011111001111100101110011111001111100011110011111001111100111110
T  17904      1 2024-12-15 2025-12-13 0000000000000000000000000000000000000000000000000000000000000000000000000000000000000000000000000000000011000001100000110000111100001100010110001011000001100000110000011000001100000110000011000001100000110000011000001100000110000011000001100000110000011000001100000110000011000001100000110000011000001100000110000011010000000000000000000000000000000000000000000000
