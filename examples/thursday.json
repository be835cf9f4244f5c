{
  "time_zone": "America/Denver",
  "machinists": [
    {"name": "Ana", "wage": 36.00},
    {"name": "Ben", "wage": 28.50, "overtime_premium": 100}
  ],
  "machines": [
    {"name": "Lathe", "rate": 40.00},
    {"name": "Mill 1", "rate": 55.00},
    {"name": "Mill 2", "rate": 48.00}
  ],
  "jobs": [
    {"name": "Frame", "prototype": "Brook 3"},
    {"name": "Side plate", "prototype": "Brook 3"},
    {"name": "Spool", "prototype": "Tarpon 12", "rush": true}
  ],
  "shifts": [
    {"machinist": "Ana", "start": "2027-01-07 07:00", "end": "2027-01-07 15:30",
     "clock_out": "2027-01-07 17:30",
     "breaks": [
       {"start": "2027-01-07 09:00", "end": "2027-01-07 09:15", "paid": true},
       {"start": "2027-01-07 12:00", "end": "2027-01-07 12:30", "paid": false}
     ]},
    {"machinist": "Ben", "start": "2027-01-07 13:00", "end": "2027-01-07 17:00"}
  ],
  "operations": [
    {"job": "Frame", "machine": "Mill 1", "machinist": "Ana", "attention": "setup",
     "start": "2027-01-07 07:00", "end": "2027-01-07 08:00"},
    {"job": "Frame", "machine": "Mill 1", "machinist": "Ana", "attention": {"tending": 25},
     "start": "2027-01-07 08:00", "end": "2027-01-07 15:00"},
    {"job": "Side plate", "machine": "Mill 2", "machinist": "Ana", "attention": "setup",
     "start": "2027-01-07 08:00", "end": "2027-01-07 09:00"},
    {"job": "Side plate", "machine": "Mill 2", "machinist": "Ana", "attention": {"tending": 50},
     "start": "2027-01-07 09:00", "end": "2027-01-07 15:00"},
    {"job": "Spool", "machine": "Lathe", "machinist": "Ana", "attention": "setup",
     "start": "2027-01-07 11:00", "end": "2027-01-07 13:00"},
    {"job": "Spool", "machine": "Lathe", "machinist": "Ben", "attention": {"tending": 80},
     "start": "2027-01-07 13:00", "end": "2027-01-07 16:30"},
    {"job": "Frame", "machine": "Mill 1", "machinist": "Ana", "attention": "setup",
     "start": "2027-01-07 15:00", "end": "2027-01-07 17:30"},
    {"job": "Frame", "machine": "Mill 1", "machinist": "Ana", "attention": "unattended",
     "start": "2027-01-07 17:30", "end": "2027-01-08 03:30"}
  ]
}
