booking,cabin
B101,Boto
B106,Boto
