{
  "time_zone": "America/Denver",
  "machinists": [{"name": "Ana", "wage": 36.00}],
  "machines": [{"name": "Lathe", "rate": 40.00}, {"name": "Mill", "rate": 55.00}],
  "jobs": [
    {"name": "Frame", "prototype": "Brook"},
    {"name": "Spool", "prototype": "Tarpon", "rush": true}
  ],
  "shifts": [
    {"machinist": "Ana", "start": "2027-01-07 07:00", "end": "2027-01-07 15:00",
     "clock_out": "2027-01-07 17:00"}
  ],
  "operations": [
    {"job": "Spool", "machine": "Lathe", "machinist": "Ana", "attention": "setup",
     "start": "2027-01-07 07:00", "end": "2027-01-07 08:30"},
    {"job": "Frame", "machine": "Mill", "machinist": "Ana", "attention": {"tending": 50},
     "start": "2027-01-07 08:30", "end": "2027-01-07 20:00"}
  ]
}
