
1035077006 6015 13 2 3904
