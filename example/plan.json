{
  "buffer_minutes": 15,
  "pushback_minutes": 5,
  "stands": [
    {"name": "10", "max_size": "F", "arrival_routes": ["passport_control"], "combines": ["10L", "10R"]},
    {"name": "10L", "max_size": "C", "arrival_routes": ["domestic", "passport_control"]},
    {"name": "10R", "max_size": "C", "arrival_routes": ["domestic", "passport_control"]},
    {"name": "11", "max_size": "E", "arrival_routes": ["domestic", "passport_control"]},
    {"name": "12", "max_size": "D", "arrival_routes": ["domestic"]},
    {"name": "14", "max_size": "C", "arrival_routes": ["domestic", "passport_control"]}
  ],
  "neighbor_limits": [
    {"stand": "10", "from_size": "F", "neighbor": "11", "neighbor_max_size": "C"},
    {"stand": "11", "from_size": "E", "neighbor": "12", "neighbor_max_size": "B"},
    {"stand": "12", "from_size": "D", "neighbor": "14"}
  ],
  "pushback_lanes": [
    {"name": "west", "stands": ["10L", "10R", "11"]},
    {"name": "east", "stands": ["12", "14"]}
  ],
  "flights": [
    {"name": "EK29", "size": "F", "arrival_route": "passport_control", "stand": "10",
     "arrival": "2027-01-07T08:00:00Z", "departure": "2027-01-07T10:00:00Z"},
    {"name": "AF12", "size": "C", "arrival_route": "passport_control", "stand": "10L",
     "arrival": "2027-01-07T06:30:00Z", "departure": "2027-01-07T07:30:00Z"},
    {"name": "BA85", "size": "E", "arrival_route": "passport_control", "stand": "11",
     "arrival": "2027-01-07T12:00:00Z", "departure": "2027-01-07T14:00:00Z"},
    {"name": "LM44", "size": "B", "arrival_route": "domestic", "stand": "12",
     "arrival": "2027-01-07T15:00:00Z", "departure": "2027-01-07T16:00:00Z"},
    {"name": "KL07", "size": "C", "arrival_route": "passport_control", "stand": "14",
     "arrival": "2027-01-07T06:00:00Z", "departure": "2027-01-07T07:40:00Z"}
  ]
}
