# Czech public holidays in the 2025 timetable
2024-12-24 Christmas Eve
2024-12-25 Christmas Day
2024-12-26 St Stephen's Day
2025-01-01 New Year's Day
2025-04-18 Good Friday
2025-04-21 Easter Monday
2025-05-01 Labour Day
2025-05-08 Victory Day
2025-07-05 Saints Cyril and Methodius Day
2025-07-06 Jan Hus Day
2025-09-28 Statehood Day
2025-10-28 Independence Day
2025-11-17 Freedom and Democracy Day
