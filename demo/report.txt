READY: Simba, front brakes
  Chassis HZJ75-0031200, front-axle from HZJ79-0004410
  Buy
    2 × D-40 Vented disc (1 × 43512-040)                  TZS  370,000
    1 × K-7 Front hub kit (2 × 47751-010, 2 × 90311-010)  TZS   96,000
    1 × B-20 Bolt pack (6 × 90105-020)                    TZS   12,000
    Total                                                 TZS  478,000
  Fit
    2 × 90311-010 Hub seal
      - 90311-010 is listed for the front-axle of HZJ79-0004410
    2 × 43512-040 Vented brake disc, in place of 43512-020
      - 43512-020 is listed for the front-axle of HZJ79-0004410
      - 43512-030 replaces 43512-020 on HZJ79-0000001 to 0009999, each with 1 × 47751-010, 2 × 90105-010
      - 43512-040 replaces 43512-030 on HZJ79-0000001 to 0009999
        2 × 47751-010 Caliper spacer, a companion piece
        4 × 90105-020 Caliper bolt, a companion piece, in place of 90105-010
          - 90105-020 replaces 90105-010 on HZJ79-0000001 to 0009999
  Spare
    2 × 90105-020 Caliper bolt

READY: Tembo, water pump
  Chassis HZJ75-0012055
  Buy
    1 × W-20 Pump and gasket (1 × 16100-020, 1 × 16271-010)  TZS  260,000
    Total                                                    TZS  260,000
  Fit
    1 × 16100-020 Water pump, in place of 16100-010
      - 16100-010 is listed for the engine of HZJ75-0012055
      - 16100-020 interchanges with 16100-010 on HZJ75-0000001 to 0039999
  Spare
    1 × 16271-010

READY: Twiga, water pump
  Chassis HZJ75-0061800
  Buy
    1 × W-10 Water pump (1 × 16100-010)  TZS  210,000
    Total                                TZS  210,000
  Fit
    1 × 16100-010 Water pump
      - 16100-010 is listed for the engine of HZJ75-0061800
  No spare pieces

NOT READY: Tembo, clutch
  Chassis HZJ75-0012055
  Too little stock for 1 × 31250-010 Clutch disc
    For 31250-010 Clutch disc
      - 31250-010: 0 in stock
      - 31250-020, each with 1 × 31230-020: 2 in stock
      - not 31250-030: it replaces 31250-010 on HZJ75-0040000 to 0079999, and this is HZJ75-0012055
    For the companion 31230-020 Release bearing
      - 31230-020: 0 in stock

NOT READY: Chui, water pump
  Chassis HZJ75-0020990
  Earlier repairs need the stock for 1 × 16100-010 Water pump
    Promised to: Tembo, water pump
    Promised to: Twiga, water pump
    For 16100-010 Water pump
      - 16100-010: 1 in stock
      - 16100-020: 1 in stock

Repairs ready: 3 of 5
