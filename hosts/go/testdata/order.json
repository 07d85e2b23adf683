{
  "Order": {
    "Number": "PO-1001",
    "Date": "2027-01-07",
    "Buyer": "PARTSCO",
    "Supplier": "ACME",
    "Currency": "USD",
    "Lines": [
      {"Number": 1, "Part": "BOLT-M8", "Quantity": 10, "Unit": "BX", "Price": 12.50, "Due": "2027-02-01"},
      {"Number": 2, "Part": "BOLT-M10", "Quantity": 20, "Unit": "BX", "Price": 9.00, "Due": "2027-02-01"},
      {"Number": 3, "Part": "NUT-M8", "Quantity": 5, "Unit": "BX", "Price": 8.00, "Due": "2027-02-01"},
      {"Number": 4, "Part": "WASHER-M8", "Quantity": 2000, "Unit": "EA", "Price": 0.01, "Due": "2027-02-15"},
      {"Number": 5, "Part": "STUD-M12", "Quantity": 3, "Unit": "DZ", "Price": 10.00, "Due": "2027-02-15"}
    ]
  },
  "PackSizes": [
    {"Part": "BOLT-M8", "Unit": "BX", "Pieces": 100},
    {"Part": "BOLT-M10", "Unit": "BX", "Pieces": 50},
    {"Part": "NUT-M8", "Unit": "BX", "Pieces": 200}
  ]
}
