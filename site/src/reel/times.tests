expect clock(245) == "4:05" and timecode(3845) == "01:04:05"
expect duration(59) == "59s" and duration(60) == "1:00"
