{
  "name": "Assembly of Veldmark",
  "method": "dhondt",
  "threshold_percent": 5,
  "parties": [
    {"code": "WRK", "name": "Workers' Union", "color": "red"},
    {"code": "GRN", "name": "Green Accord", "color": "green"},
    {"code": "LIB", "name": "Liberal Forum", "color": "yellow"},
    {"code": "ISL", "name": "Islanders", "color": "teal"},
    {"code": "FRM", "name": "Farmers' League", "color": "brown"},
    {"code": "CON", "name": "Constitutionals", "color": "blue"},
    {"code": "HER", "name": "Heritage Party", "color": "purple"}
  ],
  "districts": [
    {"name": "Aldermouth", "seats": 17, "parties": ["WRK", "GRN", "LIB", "FRM", "CON", "HER"]},
    {"name": "Brackenfell", "seats": 8, "parties": ["WRK", "GRN", "LIB", "FRM", "CON", "HER"]},
    {"name": "Carrow Vale", "seats": 9, "parties": ["WRK", "GRN", "LIB", "FRM", "CON", "HER"]},
    {"name": "Dunmere", "seats": 11, "parties": ["WRK", "GRN", "LIB", "FRM", "CON", "HER"]},
    {"name": "Eastwold", "seats": 7, "parties": ["WRK", "GRN", "LIB", "FRM", "CON", "HER"]},
    {"name": "Fennick", "seats": 6, "parties": ["WRK", "GRN", "LIB", "FRM", "CON", "HER"]},
    {"name": "Greyharbour", "seats": 14, "parties": ["WRK", "GRN", "LIB", "FRM", "CON", "HER"]},
    {"name": "Highmarch", "seats": 5, "parties": ["WRK", "GRN", "LIB", "FRM", "CON", "HER"]},
    {"name": "Lindow", "seats": 9, "parties": ["WRK", "GRN", "LIB", "FRM", "CON", "HER"]},
    {"name": "Marrow Sands", "seats": 7},
    {"name": "Northwick", "seats": 5, "parties": ["WRK", "GRN", "LIB", "FRM", "CON", "HER"]},
    {"name": "Outer Skerries", "seats": 3, "parties": ["WRK", "ISL", "CON"]}
  ],
  "blocs": [
    {"name": "Left", "parties": ["WRK", "GRN", "LIB"]},
    {"name": "Right", "parties": ["FRM", "CON", "HER"]}
  ]
}
