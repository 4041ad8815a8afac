{
  "booking": "SGN270114",
  "products": {
    "Hội An dining": [
      {"contents": "table top", "kg": 62, "m3": 0.55},
      {"contents": "table legs", "kg": 18.5, "m3": 0.15},
      {"contents": "4 armchairs", "kg": 44, "m3": 0.9},
      {"contents": "4 armchairs", "kg": 44, "m3": 0.9}
    ],
    "Đà Lạt bistro": [
      {"contents": "table", "kg": 21, "m3": 0.4},
      {"contents": "2 chairs", "kg": 14, "m3": 0.6}
    ]
  },
  "sets": [
    {"id": "H-1", "buyer": "Hagen Gartenmöbel", "product": "Hội An dining", "due": "2027-02-22"},
    {"id": "H-2", "buyer": "Hagen Gartenmöbel", "product": "Hội An dining", "due": "2027-02-22"},
    {"id": "H-3", "buyer": "Hagen Gartenmöbel", "product": "Đà Lạt bistro", "due": "2027-03-15"},
    {"id": "H-4", "buyer": "Hagen Gartenmöbel", "product": "Hội An dining", "due": "2027-04-05"},
    {"id": "T-1", "buyer": "Tuinhuis Visser", "product": "Hội An dining", "due": "2027-03-01"},
    {"id": "T-2", "buyer": "Tuinhuis Visser", "product": "Đà Lạt bistro", "due": "2027-03-01"},
    {"id": "T-3", "buyer": "Tuinhuis Visser", "product": "Đà Lạt bistro", "due": "2027-03-01", "ready": "2027-01-25"},
    {"id": "T-4", "buyer": "Tuinhuis Visser", "product": "Hội An dining", "due": "2027-03-22"}
  ]
}
