start    2027-09-02
harvest  2027-09-04
room     8000
min-fill 95%
pump     6000
washes   2

tank A 5000 holds 5000 Merlot
tank B 8000 holds 3000 Syrah
tank C 3000
tank D 5000 dirty
rack A loss 100
