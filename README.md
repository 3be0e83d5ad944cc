# daynotes

Applies timetable amendments to fixed-width train records, and describes the days on which each
train runs in a short note.
