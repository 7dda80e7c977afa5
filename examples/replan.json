{
  "harbour": {"name": "Harbour", "east_m": 0, "north_m": 0},
  "boat": {"speed_knots": 20, "seats": 6, "transfer_minutes": 10},
  "leave_after": "06:30",
  "back_by": "18:00",
  "return_minutes": 10,
  "wave_limit_m": 1.5,
  "waves_m": {
    "10:00": 1.0, "11:00": 1.2, "12:00": 1.5, "13:00": 1.8, "14:00": 2.1
  },
  "turbines": [
    {"name": "A1", "east_m": 24000, "north_m": 6000},
    {"name": "A2", "east_m": 25200, "north_m": 6400},
    {"name": "B1", "east_m": 24400, "north_m": 7800},
    {"name": "B3", "east_m": 26800, "north_m": 8600},
    {"name": "F9", "east_m": 36000, "north_m": 14000}
  ],
  "technicians": [
    {"name": "Ann", "skills": ["electrical", "high voltage"]},
    {"name": "Bo", "skills": ["mechanical"]},
    {"name": "Cai", "skills": ["mechanical", "hydraulics"]},
    {"name": "Dee", "skills": ["electrical"]},
    {"name": "Eli", "skills": ["rope access"]},
    {"name": "Fay", "skills": ["rope access", "blade repair"]},
    {"name": "Gus", "skills": ["mechanical"]}
  ],
  "jobs": [
    {"name": "Converter fault", "turbine": "A1", "minutes": 150, "people": 2, "skills": ["high voltage"], "priority": 5},
    {"name": "Gearbox oil", "turbine": "A2", "minutes": 330, "people": 2, "skills": ["hydraulics"]},
    {"name": "Blade repair", "turbine": "B1", "minutes": 300, "people": 2, "skills": ["rope access", "blade repair"]},
    {"name": "Yaw sensor", "turbine": "B3", "minutes": 120, "people": 2, "skills": ["electrical", "mechanical"]},
    {"name": "Bolt check", "turbine": "F9", "minutes": 180, "people": 2, "skills": ["mechanical"]},
    {"name": "Annual service", "turbine": "B3", "minutes": 480, "people": 3, "skills": ["mechanical"]},
    {"name": "Scour survey", "turbine": "A2", "minutes": 90, "people": 2, "skills": ["diving"]}
  ],
  "so_far": {
    "now": "10:30",
    "boat_at": "B3",
    "aboard": ["Dee", "Fay"],
    "out": [
      {"job": "Converter fault", "turbine": "A1", "team": ["Ann", "Bo"], "ready_at": "12:20"},
      {"job": "Gearbox oil", "turbine": "A2", "team": ["Cai", "Eli"], "ready_at": "14:00"}
    ],
    "done": [{"job": "Yaw sensor", "turbine": "B3"}]
  }
}
