Thursday 2027-09-02: pump 12,250 L, wash 3 tanks
  1.  Pump   A1 -> B3  5,000 L  Merlot           A1 down to 2,400 L, B3 up to 5,000 L
  2.  Pump   A1 -> C3  2,400 L  Merlot           A1 empty, C3 up to 2,400 L
  3.  Rack   B1 -> C3  2,475 L  Merlot           B1 down to 2,475 L, C3 up to 4,875 L
  4.  Rack   B1 -> C1  2,375 L  Merlot           B1 down to its sediment, C1 up to 2,375 L
  5.  Drain  B1          100 L  Merlot sediment
  6.  Wash   B1
  7.  Wash   B2
  8.  Wash   A1

Friday 2027-09-03: pump 9,650 L, wash 2 tanks
  1.  Rack   A2 -> B1  4,900 L  Syrah           A2 down to 5,000 L, B1 up to 4,900 L
  2.  Rack   A2 -> B2  4,750 L  Syrah           A2 down to its sediment, B2 up to 4,750 L
  3.  Drain  A2          250 L  Syrah sediment
  4.  Wash   A2
  5.  Wash   C2

The cellar on harvest day, Wednesday 2027-09-08
  Tank      Size    Level                Fill  Contents
  A1    12,000 L           [          ]        empty, ready for the harvest
  A2    10,000 L           [          ]        empty, ready for the harvest
  A3     8,000 L  7,900 L  [######### ]   98%  Chenin blanc
  B1     5,000 L  4,900 L  [######### ]   98%  Syrah
  B2     5,000 L  4,750 L  [######### ]   95%  Syrah
  B3     5,000 L  5,000 L  [##########]  100%  Merlot
  C1     2,500 L  2,375 L  [######### ]   95%  Merlot
  C2     3,000 L           [          ]        empty, washed
  C3     5,000 L  4,875 L  [######### ]   97%  Merlot
  F1     2,000 L    600 L  [###       ]   30%  Rosé
  Room for the harvest: 22,000 L, with 20,000 L needed

Where every liter went
  Wine          At the start  Sediment  Blending  At the end
  Merlot            12,350 L    -100 L              12,250 L
  Syrah              9,900 L    -250 L               9,650 L
  Chenin blanc       7,900 L                         7,900 L
  Rosé                 600 L                           600 L
  Total             30,750 L    -350 L              30,400 L
