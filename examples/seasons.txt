# The 2025 timetable
school breaks: 2024-12-23 to 2025-01-03, 2025-01-31, 2025-02-17 to 2025-02-23
school breaks: 2025-04-17, 2025-06-28 to 2025-08-31, 2025-10-27 to 2025-10-29
