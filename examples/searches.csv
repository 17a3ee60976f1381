parcel,time,place,result
P5,2027-01-06T10:00:00Z,Derby,missing
P4,2027-01-06T10:05:00Z,Derby,found
P6,2027-01-06T11:30:00Z,Exeter,missing
