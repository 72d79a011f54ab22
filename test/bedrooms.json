{"containers": [{"length": 12032, "width": 2352, "height": 2393, "payload": 26700000}],
 "pieces": [
  {"name": "bed", "quantity": 30, "cartons": [
    {"name": "headboard", "length": 1680, "width": 1150, "height": 120, "weight": 32000, "max_load": 250000,
     "orientations": ["lwh", "wlh", "lhw", "hlw"]},
    {"name": "rails", "length": 2080, "width": 260, "height": 140, "weight": 18000, "max_load": 300000},
    {"name": "slats", "length": 1560, "width": 300, "height": 110, "weight": 12000, "max_load": 200000}]},
  {"name": "wardrobe", "quantity": 30, "cartons": [
    {"name": "sides", "length": 2080, "width": 620, "height": 130, "weight": 44000, "max_load": 350000,
     "orientations": ["lwh", "wlh", "lhw", "hlw"]},
    {"name": "doors", "length": 2020, "width": 520, "height": 110, "weight": 35000, "max_load": 250000,
     "orientations": ["lwh", "wlh", "lhw", "hlw"]},
    {"name": "mirror", "length": 1700, "width": 480, "height": 60, "weight": 14000, "max_load": 0,
     "orientations": ["lhw", "hlw"]}]},
  {"name": "chair", "quantity": 30, "cartons": [
    {"name": "chair", "length": 560, "width": 520, "height": 920, "weight": 8000, "max_load": 30000}]}]}
