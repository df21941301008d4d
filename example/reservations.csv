booking,party,category,arrive,depart,adults,children,contact
B101,Silva,river double,2027-03-01,2027-03-03,2,0,+55 92 5550 0101
B102,Silva,river double,2027-03-03,2027-03-06,2,0,+55 92 5550 0101
B103,Okafor,garden twin,2027-03-01,2027-03-04,2,2,okafor@example.org
B104,Lindqvist,river double,2027-03-02,2027-03-06,2,1,+46 70 174 0605
B105,Tanaka,river double,2027-03-02,2027-03-05,2,0,tanaka@example.org
B106,Moreau,river double,2027-03-08,2027-03-12,2,0,+33 6 39 98 01 06
B107,Birders' Club,garden twin,2027-03-14,2027-03-17,9,0,+44 7700 900107
B108,Haddad,canopy suite,2027-03-16,2027-03-18,1,2,haddad@example.org
B109,Costa,river double,2027-03-16,2027-03-17,2,0,+55 92 5550 0109
