Prototype         Setup  Tending  Unattended   Labor  Premium  Machines     Total
Brook 3         4:30:00  2:48:45    15:30:00  263.25     9.00  1,463.50  1,735.75
  Frame         3:30:00  0:56:15    13:15:00  159.75     9.00  1,127.50  1,296.25
  Side plate    1:00:00  1:52:30     2:15:00  103.50     0.00    336.00    439.50
Tarpon 12       1:30:00  2:48:00     0:00:00  133.80    27.00    220.00    380.80
  Spool (rush)  1:30:00  2:48:00     0:00:00  133.80    27.00    220.00    380.80
Idle time                                                                   76.95
Whole shop                                                               2,193.50

Machinist  On jobs     Idle      Paid  Overtime   Wages  Premium
Ana        8:48:45  1:11:15  10:00:00   2:00:00  360.00    36.00
Ben        2:48:00  1:12:00   4:00:00   0:00:00  114.00     0.00

Overtime  After             Job    Why             Worked  Charged  Premium
Ana       2027-01-07 15:30  Frame  was pushed     2:00:00  0:30:00     9.00
Ana       2027-01-07 15:30  Spool  pushed others  0:00:00  1:30:00    27.00
