insert 12 bis
move 13 to 8 ter
remove 14
renumber 15 to 14
