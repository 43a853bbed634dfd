Departures from 2027-01-09T05:00+08:00
departs  ship           exporter  loaded by      cargo  forgone    draft  clearance
07:34    Cape Dunlin    Redrock   05:52      195,202 t  9,798 t  17.74 m     1.20 m
08:04    Iron Heron     Redrock   02:10      178,000 t      0 t  18.20 m     1.24 m
08:34    Golden Plover  Spinifex  00:45      206,000 t      0 t  18.30 m     1.39 m
09:04    Sea Curlew     Mulga     02:40      172,000 t      0 t  18.05 m     1.20 m
Cargo forgone: 9,798 t

Staying
Ore Petrel    Redrock   ready, but passed over
Pacific Tern  Spinifex  ready, but passed over
Bulk Osprey   Mulga     not loaded in time

Later tides
ship           cost of keeping  stop loading at  later sailing
Iron Heron             5,000 t
Cape Dunlin           10,450 t
Ore Petrel             3,000 t        176,000 t  aboard by 01:30, departs 20:46, 0 t forgone
Pacific Tern           5,000 t        180,000 t  aboard by 06:47, departs 20:50, 0 t forgone
Golden Plover          9,000 t
Sea Curlew             3,000 t
Bulk Osprey            3,615 t        180,385 t  aboard by 18:03, departs 20:54, 615 t forgone

Windows
ship           full             lightest  at its lightest
Iron Heron     08:01 to 08:55  178,000 t  08:01 to 08:55
Cape Dunlin    08:21 to 08:37  190,000 t  07:15 to 09:40
Ore Petrel     07:55 to 09:01  176,000 t  07:55 to 09:01
Pacific Tern   07:58 to 08:58  166,000 t  06:57 to 09:57
Golden Plover  08:09 to 08:49  206,000 t  08:09 to 08:49
Sea Curlew     07:52 to 09:04  172,000 t  07:52 to 09:04
Bulk Osprey    none            168,000 t  none

Priority for later tides
exporter  departures owed
Redrock             0.000
Spinifex            0.200
Mulga               0.200

Warnings
Ore Petrel has one chance: at 176,000 t, no other later tide given can take it.
Pacific Tern has one chance: at 180,000 t, no other later tide given can take it.
Bulk Osprey has one chance: at 180,385 t, no other later tide given can take it.
