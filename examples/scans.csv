parcel,time,place,event
P1,2027-01-04T08:00:00Z,Leeds,departed
P2,2027-01-04T08:04:00Z,Leeds,departed
P3,2027-01-04T07:10:00Z,Leeds,seen
P4,2027-01-04T08:07:00Z,Leeds,departed
P5,2027-01-04T08:10:00Z,Leeds,departed
P1,2027-01-04T10:30:00Z,Derby,arrived
P2,2027-01-04T10:32:00Z,Derby,arrived
P4,2027-01-04T10:36:00Z,Derby,arrived
P1,2027-01-04T14:00:00Z,Derby,departed
P2,2027-01-04T14:05:00Z,Derby,departed
P1,2027-01-04T17:15:00Z,Bristol,arrived
P2,2027-01-04T17:18:00Z,Bristol,arrived
P3,2027-01-04T17:21:00Z,Bristol,arrived
P1,2027-01-05T11:00:00Z,Bristol,delivered
P2,2027-01-05T13:40:00Z,Bristol,delivered
P6,2027-01-05T06:00:00Z,Exeter,seen
P3,2027-01-06T09:15:00Z,Bristol,delivered
