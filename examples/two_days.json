{
  "time_zone": "America/Denver",
  "machinists": [{"name": "Ana", "wage": 36.00}],
  "machines": [{"name": "Mill", "rate": 60.00}],
  "jobs": [
    {"name": "Spool", "prototype": "Tarpon", "rush": true},
    {"name": "Frame", "prototype": "Brook"},
    {"name": "Pawl", "prototype": "Brook"}
  ],
  "shifts": [
    {"machinist": "Ana", "start": "2027-01-07 07:00", "end": "2027-01-07 15:00",
     "clock_out": "2027-01-07 18:00",
     "breaks": [
       {"start": "2027-01-07 09:00", "end": "2027-01-07 09:15", "paid": true},
       {"start": "2027-01-07 11:00", "end": "2027-01-07 11:30", "paid": false},
       {"start": "2027-01-07 13:00", "end": "2027-01-07 13:30", "paid": false}
     ]},
    {"machinist": "Ana", "start": "2027-01-08 07:00", "end": "2027-01-08 15:00",
     "clock_out": "2027-01-08 16:00"}
  ],
  "operations": [
    {"job": "Spool", "machine": "Mill", "machinist": "Ana", "attention": "setup",
     "start": "2027-01-07 14:00", "end": "2027-01-07 16:00"},
    {"job": "Frame", "machine": "Mill", "machinist": "Ana", "attention": "setup",
     "start": "2027-01-07 16:00", "end": "2027-01-07 17:30"},
    {"job": "Pawl", "machine": "Mill", "machinist": "Ana", "attention": "unattended",
     "start": "2027-01-07 18:00", "end": "2027-01-07 23:00"},
    {"job": "Frame", "machine": "Mill", "machinist": "Ana", "attention": "setup",
     "start": "2027-01-08 15:00", "end": "2027-01-08 16:00"}
  ]
}
