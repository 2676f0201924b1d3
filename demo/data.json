{
  "assemblies": ["engine", "gearbox", "front-axle"],
  "parts": [
    {"part": "43512-010", "name": "Brake disc", "assembly": "front-axle", "fits": [{"series": "HZJ75", "first": 1, "last": 79999}]},
    {"part": "43512-020", "name": "Brake disc", "assembly": "front-axle", "fits": [{"series": "HZJ79", "first": 1, "last": 9999}]},
    {"part": "43512-030", "name": "Vented brake disc", "assembly": "front-axle", "fits": []},
    {"part": "43512-040", "name": "Vented brake disc", "assembly": "front-axle", "fits": []},
    {"part": "47751-010", "name": "Caliper spacer", "assembly": "front-axle", "fits": []},
    {"part": "90105-010", "name": "Caliper bolt", "fits": [{"series": "HZJ75", "first": 1, "last": 79999}, {"series": "HZJ79", "first": 1, "last": 9999}]},
    {"part": "90105-020", "name": "Caliper bolt", "fits": []},
    {"part": "90311-010", "name": "Hub seal", "assembly": "front-axle", "fits": [{"series": "HZJ75", "first": 1, "last": 79999}, {"series": "HZJ79", "first": 1, "last": 9999}]},
    {"part": "16100-010", "name": "Water pump", "assembly": "engine", "fits": [{"series": "HZJ75", "first": 1, "last": 79999}]},
    {"part": "16100-020", "name": "Water pump", "assembly": "engine", "fits": [{"series": "HZJ79", "first": 1, "last": 9999}]},
    {"part": "16271-010", "name": "Pump gasket", "assembly": "engine", "fits": [{"series": "HZJ75", "first": 1, "last": 79999}, {"series": "HZJ79", "first": 1, "last": 9999}]},
    {"part": "31250-010", "name": "Clutch disc", "assembly": "gearbox", "fits": [{"series": "HZJ75", "first": 1, "last": 79999}]},
    {"part": "31250-020", "name": "Clutch disc", "assembly": "gearbox", "fits": []},
    {"part": "31250-030", "name": "Clutch disc", "assembly": "gearbox", "fits": []},
    {"part": "31230-020", "name": "Release bearing", "assembly": "gearbox", "fits": []}
  ],
  "replacements": [
    {"old": "43512-020", "new": "43512-030", "range": {"series": "HZJ79", "first": 1, "last": 9999}, "companions": [{"part": "47751-010", "quantity": 1}, {"part": "90105-010", "quantity": 2}]},
    {"old": "43512-030", "new": "43512-040", "range": {"series": "HZJ79", "first": 1, "last": 9999}, "companions": []},
    {"old": "90105-010", "new": "90105-020", "range": {"series": "HZJ79", "first": 1, "last": 9999}, "companions": []},
    {"old": "16100-010", "new": "16100-020", "range": {"series": "HZJ75", "first": 1, "last": 39999}, "companions": [], "two_way": true},
    {"old": "31250-010", "new": "31250-020", "range": {"series": "HZJ75", "first": 1, "last": 79999}, "companions": [{"part": "31230-020", "quantity": 1}]},
    {"old": "31250-010", "new": "31250-030", "range": {"series": "HZJ75", "first": 40000, "last": 79999}, "companions": []}
  ],
  "items": [
    {"sku": "D-40", "name": "Vented disc", "price": 185000, "in_stock": 3, "contents": [{"part": "43512-040", "quantity": 1}]},
    {"sku": "K-7", "name": "Front hub kit", "price": 96000, "in_stock": 1, "contents": [{"part": "47751-010", "quantity": 2}, {"part": "90311-010", "quantity": 2}]},
    {"sku": "B-20", "name": "Bolt pack", "price": 12000, "in_stock": 10, "contents": [{"part": "90105-020", "quantity": 6}]},
    {"sku": "S-10", "name": "Hub seal", "price": 15000, "in_stock": 8, "contents": [{"part": "90311-010", "quantity": 1}]},
    {"sku": "W-10", "name": "Water pump", "price": 210000, "in_stock": 1, "contents": [{"part": "16100-010", "quantity": 1}]},
    {"sku": "W-20", "name": "Pump and gasket", "price": 260000, "in_stock": 1, "contents": [{"part": "16100-020", "quantity": 1}, {"part": "16271-010", "quantity": 1}]},
    {"sku": "C-20", "name": "Clutch disc", "price": 240000, "in_stock": 2, "contents": [{"part": "31250-020", "quantity": 1}]},
    {"sku": "C-30", "name": "Clutch disc", "price": 225000, "in_stock": 5, "contents": [{"part": "31250-030", "quantity": 1}]}
  ]
}
