
1229485430 14908 22 2 5036
