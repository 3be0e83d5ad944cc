# Issue 3 restores May 8, which issue 2 cancels.
A   9512      3 2025-05-08 2025-05-08 1
C   9512      2 2025-05-08 2025-05-09 11
C   9512      2 2024-12-15 2025-12-13 0000000000000000000000000000000000000000000000000000000000000000000000000000000000000000000000000000000000000000000000000000000000000000000000000000000000000000000000000000000000000000000000000000001111111111111111111111111111111111111111111111111111111111111111111111111111111111111111111111111111111111111111111111111111111111111111111111111111111111111111111111
C    671      2 2024-12-24 2024-12-31 11000001
C   9520      4 2025-07-01 2025-08-31 11111111111111111111111111111111111111111111111111111111111111
A   9520      4 2025-05-10 2025-05-10 1
