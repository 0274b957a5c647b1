create journal
fsync .
append journal "2 nuts\n"
fsync journal
commit order-2
append journal "3 washers\n"
fsync journal
commit order-3
create snapshot.new
append snapshot.new "1 bolts\n2 nuts\n3 washers\nend\n"
fsync snapshot.new
rename snapshot.new snapshot
fsync .
unlink journal
create journal
fsync .
append journal "4 rivets\n"
fsync journal
commit order-4
