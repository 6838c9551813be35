# A storm takes out the main link, and the technician is left with the backup.
days 6
allowance remote 2000
allowance hq 1500
ack-share 5%
loss 5%
repeats 10%

day 1
07:30 remote set stock-list 2400
08:00 remote set mast-notes 400
08:20 remote set generator-log 500
09:00 remote set generator-log 520     # replaces the one before, which is never sent
10:15 remote set ticket-17 180 urgent needs mast-notes
10:15 hq add ticket-17 120 urgent needs ticket-17
16:00 outage 20h

day 2
09:00 remote add ticket-17 90 urgent
14:00 remote set mast-photo 4200
14:05 remote set ticket-18 150 urgent needs mast-photo
14:10 crash remote 2h

day 3
11:00 hq set price-list 1800

day 6
15:00 remote set generator-log 900
15:30 remote set timesheet 1300
