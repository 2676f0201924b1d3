{"repairs": [
  {"name": "Simba, front brakes", "chassis": "HZJ75-0031200",
   "swapped": {"front-axle": "HZJ79-0004410"},
   "parts": [{"part": "90311-010", "quantity": 2}, {"part": "43512-020", "quantity": 2}]},
  {"name": "Tembo, water pump", "chassis": "HZJ75-0012055",
   "parts": [{"part": "16100-010", "quantity": 1}]},
  {"name": "Twiga, water pump", "chassis": "HZJ75-0061800",
   "parts": [{"part": "16100-010", "quantity": 1}]},
  {"name": "Tembo, clutch", "chassis": "HZJ75-0012055",
   "parts": [{"part": "31250-010", "quantity": 1}]},
  {"name": "Chui, water pump", "chassis": "HZJ75-0020990",
   "parts": [{"part": "16100-010", "quantity": 1}]}
]}
