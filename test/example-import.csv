cabin,party,arrive,depart,adults,children,bookings,stay
Tatu,Okafor,2027-03-01,2027-03-04,1,1,B103,
Paca,Okafor,2027-03-01,2027-03-04,1,1,B103,
Boto,Silva,2027-03-01,2027-03-06,2,0,B101 + B102,B101 + B102
Arara,Lindqvist,2027-03-02,2027-03-06,2,1,B104,
Onça,Tanaka,2027-03-02,2027-03-05,2,0,B105,
Boto,Moreau,2027-03-08,2027-03-10,2,0,B106,
Tucano,Moreau,2027-03-10,2027-03-12,2,0,B106,
Tatu,Birders' Club,2027-03-14,2027-03-17,2,0,B107,
Paca,Birders' Club,2027-03-14,2027-03-17,2,0,B107,
Boto,Birders' Club,2027-03-14,2027-03-17,2,0,B107,
Arara,Birders' Club,2027-03-14,2027-03-17,2,0,B107,
Tucano,Birders' Club,2027-03-14,2027-03-16,1,0,B107,
Tucano,Costa,2027-03-16,2027-03-17,2,0,B109,
Onça,Haddad,2027-03-16,2027-03-18,1,2,B108,
