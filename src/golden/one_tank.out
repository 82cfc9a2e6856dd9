Thursday 2027-09-02: pump 9,800 L, wash 1 tank
  1.  Pump  A -> F  9,800 L  Merlot  A empty, F up to 19,800 L
  2.  Wash  A

The cellar on harvest day, Saturday 2027-09-04
  Tank      Size     Level                Fill  Contents
  A     10,000 L            [          ]        empty, ready for the harvest
  F     20,000 L  19,800 L  [######### ]   99%  Merlot
  S1       400 L     200 L  [#####     ]   50%  Syrah
  S2       500 L     250 L  [#####     ]   50%  Syrah
  S3       600 L     300 L  [#####     ]   50%  Syrah
  S4       700 L     350 L  [#####     ]   50%  Syrah
  S5       800 L     400 L  [#####     ]   50%  Syrah
  S6       900 L     450 L  [#####     ]   50%  Syrah
  S7     1,000 L     500 L  [#####     ]   50%  Syrah
  S8     1,100 L     550 L  [#####     ]   50%  Syrah
  S9     1,200 L     600 L  [#####     ]   50%  Syrah
  S10    1,300 L     650 L  [#####     ]   50%  Syrah
  S11    1,400 L     700 L  [#####     ]   50%  Syrah
  S12    1,500 L     750 L  [#####     ]   50%  Syrah
  S13    1,600 L     800 L  [#####     ]   50%  Syrah
  S14    1,700 L     850 L  [#####     ]   50%  Syrah
  S15    1,800 L     900 L  [#####     ]   50%  Syrah
  Room for the harvest: 10,000 L, with 10,000 L needed

Where every liter went
  Wine    At the start  Sediment  Blending  At the end
  Merlot      19,800 L                        19,800 L
  Syrah        8,250 L                         8,250 L
  Total       28,050 L                        28,050 L
