T   9512      1 2025-05-05 2025-05-25 111110011111001111100
C   9512      2 2025-05-09 2025-05-09 1
