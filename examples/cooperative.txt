# A small cooperative, a week before the harvest.
start    2027-09-02
harvest  2027-09-08
closed   sunday
room     20000 min-tank 8000
min-fill 95%
pump     20000
washes   3

tank A1 12000 holds 7400 Merlot
tank A2 10000 holds 9900 Syrah
tank A3 8000  holds 7900 "Chenin blanc"
tank B1 5000  holds 4950 Merlot
tank B2 5000  dirty
tank B3 5000
tank C1 2500
tank C2 3000  dirty
tank C3 5000
tank F1 2000  min-fill 20% holds 600 "Rosé"  # It has a floating lid.

rack A2 loss 250
rack B1 loss 100
