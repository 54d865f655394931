shoot: 2027-03-01 to 2027-04-30
off: Sat, Sun, 2027-03-17
actor TOM: not 2027-03-01 to 2027-03-03
location CAFE: only Tue, 2027-03-10
