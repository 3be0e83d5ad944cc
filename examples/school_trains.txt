T   9530      1 2024-12-15 2025-12-13 0111110000000000000000111110011111001111100111100011111001111100000000011111001111100111110011111001111100111110011111001110000011110011101001110100111110011111001111100111110011111001111100111110000000000000000000000000000000000000000000000000000000000000000011111001111100111110011111001111100111110011111001111100000110011111001111100011110011111001111100111110
T   9532      1 2024-12-15 2025-12-13 0111110000000000000000111110011111001111100111100011111001111100000000011111001111100111110011111001111100111110011111001110000011110011101001100100111110011111001111100000000000000000000000000000000000000000000000000000000000000000000000000000000000000000000000000000000000000000000000000000000000000000000000000000000000000000000000000000000000000000000000000000
T   9534      1 2024-12-15 2025-12-13 1000001111111111111111000001100000110000011000011100000110000011111111100000110000011000001100000110000011000001100000110001011000001100000110000011000001100000110000011000001100000110000011000001111111111111111111111111111111111111111111111111111111111111111100000110000011000001100000110000011000001100000110000011111001100000110000011000001100000110000011000001
