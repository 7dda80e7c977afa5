{
  "harbour": {"name": "Harbour", "east_m": 0, "north_m": 0},
  "boat": {"speed_knots": 20, "seats": 6, "transfer_minutes": 10},
  "leave_after": "06:30",
  "back_by": "18:00",
  "return_minutes": 10,
  "wave_limit_m": 1.5,
  "waves_m": {"07:00": 0.8, "08:00": 0.8, "09:00": 0.9, "10:00": 1.0},
  "turbines": [
    {"name": "B3", "east_m": 26800, "north_m": 8600}
  ],
  "technicians": [
    {"name": "Ann", "skills": ["electrical", "high voltage"]},
    {"name": "Bo", "skills": ["mechanical"]}
  ],
  "jobs": [
    {"name": "Yaw sensor", "turbine": "B3", "minutes": 120, "people": 2, "skills": ["electrical", "mechanical"]}
  ],
  "mooring": {"name": "Buoy", "east_m": 25000, "north_m": 7000, "min_stay_minutes": 30}
}
