parcel,time,place,result
,2027-01-06T14:00:00Z,Derby,swept
P4,2027-01-06T14:00:00Z,Derby,found
