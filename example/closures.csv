cabin,first_night,last_night,reason
Tucano,2027-03-04,2027-03-05,roof
Boto,2027-03-10,2027-03-11,deck boards
