Departures from 2027-01-09T05:00+08:00
departs  ship          exporter  loaded by      cargo  forgone    draft  clearance
07:55    Pacific Tern  Spinifex  06:43      179,390 t    610 t  18.10 m     1.20 m
08:25    Cape Dunlin   Redrock   06:54      205,000 t      0 t  18.45 m     1.25 m
08:55    Iron Heron    Redrock   02:10      178,000 t      0 t  18.20 m     1.20 m
Cargo forgone: 610 t

Staying
Ore Petrel     Redrock   ready, but passed over
Golden Plover  Spinifex  ready, but passed over
Sea Curlew     Mulga     ready, but passed over
Bulk Osprey    Mulga     not loaded in time

Windows
ship           full             lightest  at its lightest
Iron Heron     08:01 to 08:55  178,000 t  08:01 to 08:55
Cape Dunlin    08:21 to 08:37  190,000 t  07:15 to 09:40
Ore Petrel     07:55 to 09:01  176,000 t  07:55 to 09:01
Pacific Tern   07:58 to 08:58  166,000 t  06:57 to 09:57
Golden Plover  08:09 to 08:49  206,000 t  08:09 to 08:49
Sea Curlew     07:52 to 09:04  172,000 t  07:52 to 09:04
Bulk Osprey    none            168,000 t  none

Priority for later tides
exporter  departures owed
Redrock             0.000
Spinifex            0.000
Mulga               1.000
