5 alloc 0x10 16
5 free 0x10
5 alloc 0x20 16
5 alloc 0x30 16
5 free 0x20
5 alloc 0x40 16
5 alloc 0x50 16
5 alloc 0x60 16
5 alloc 0x70 16
5 free 0x30
5 alloc 0x80 16
5 alloc 0x90 16
5 alloc 0xa0 16
5 alloc 0xb0 16
5 alloc 0xc0 16
5 alloc 0xd0 16
5 free 0x40
5 alloc 0xe0 16
5 alloc 0xf0 16
5 free 0x50
5 alloc 0x100 16
5 alloc 0x110 16
5 alloc 0x120 16
5 free 0x60
5 free 0x70
5 alloc 0x130 16
5 alloc 0x140 16
5 free 0x80
5 alloc 0x150 16
5 alloc 0x160 16
5 alloc 0x170 16
5 alloc 0x180 16
5 alloc 0x190 16
5 alloc 0x1a0 16
5 free 0x90
5 free 0xa0
5 free 0xb0
5 free 0xc0
5 free 0xe0
5 alloc 0x1b0 16
5 alloc 0x1c0 16
5 free 0xf0
5 free 0x100
5 alloc 0x1d0 16
5 alloc 0x1e0 16
5 alloc 0x1f0 16
5 alloc 0x200 16
5 alloc 0x210 16
5 free 0x110
5 free 0x120
5 alloc 0x220 16
5 alloc 0x230 16
5 alloc 0x240 16
5 alloc 0x250 16
5 alloc 0x260 16
5 alloc 0x270 16
5 alloc 0x280 16
5 alloc 0x290 16
5 alloc 0x2a0 16
5 alloc 0x2b0 16
5 alloc 0x2c0 16
5 alloc 0x2d0 16
5 alloc 0x2e0 16
5 alloc 0x2f0 16
5 alloc 0x300 16
5 alloc 0x310 16
5 alloc 0x320 16
5 alloc 0x330 16
5 alloc 0x340 16
5 alloc 0x350 16
5 free 0x2c0
5 free 0x2d0
5 free 0x2e0
5 free 0x2f0
5 free 0x300
5 free 0x310
5 free 0x320
5 free 0x330
5 free 0x340
5 free 0x350

5 free 0x950
5 alloc 0xe60 16
5 alloc 0xe70 16
5 free 0x960
5 free 0x970
5 free 0x980
5 alloc 0xe80 16
5 alloc 0xe90 16
5 alloc 0xea0 16
5 alloc 0xeb0 16
5 free 0x990
5 free 0x9a0
5 alloc 0xec0 16
5 free 0x9b0
5 free 0x9c0
5 alloc 0xed0 16
5 alloc 0xee0 16
5 free 0x9d0
5 alloc 0xef0 16
5 alloc 0xf00 16
5 alloc 0xf10 16
5 alloc 0xf20 16
5 alloc 0xf30 16
5 alloc 0xf40 16
5 alloc 0xf50 16
5 alloc 0xf60 16
5 alloc 0xf70 16
5 alloc 0xf80 16
5 alloc 0xf90 16
5 alloc 0xfa0 16
5 alloc 0xfb0 16
5 alloc 0xfc0 16
5 alloc 0xfd0 16
5 alloc 0xfe0 16
5 alloc 0xff0 16
5 alloc 0x1000 16
5 alloc 0x1010 16
5 alloc 0x1020 16
5 alloc 0x1030 16
5 alloc 0x1040 16
5 alloc 0x1050 16
5 alloc 0x1060 16
5 alloc 0x1070 16
5 alloc 0x1080 16
5 free 0x9e0
5 free 0x9f0
5 alloc 0x1090 16
5 alloc 0x10a0 16
5 alloc 0x10b0 16
5 alloc 0x10c0 16
5 free 0xa00
5 free 0xa10
5 free 0xa20
5 alloc 0x10d0 16
5 alloc 0x10e0 16
5 alloc 0x10f0 16
5 free 0xa30
5 free 0xa40
5 free 0xa50
5 alloc 0x1100 16
5 free 0xa60
5 alloc 0x1110 16
5 free 0xa70
5 free 0xa80
5 free 0xa90
5 free 0xaa0
5 free 0xab0
5 free 0xac0
5 free 0xad0
5 free 0xae0
5 free 0xaf0
5 free 0xb00
5 alloc 0x1120 16
5 alloc 0x1130 16
5 free 0xb10
5 alloc 0x1140 16
5 alloc 0x1150 16
5 alloc 0x1160 16
5 alloc 0x1170 16
5 alloc 0x1180 16
5 free 0xb20
5 free 0xb30
5 alloc 0x1190 16
5 free 0xb50
5 free 0xb60
5 free 0xb70
5 alloc 0x11a0 16
5 alloc 0x11b0 16
5 alloc 0x11c0 16
5 free 0xb80
5 alloc 0x11d0 16
5 free 0xb90
5 alloc 0x11e0 16
5 alloc 0x11f0 16
5 free 0xba0
5 free 0xbb0
5 free 0xbc0
5 free 0xbd0
5 free 0xbe0
5 alloc 0x1200 16
5 alloc 0x1210 16
5 free 0xbf0
5 free 0xc00
5 free 0xc10
5 free 0xc20
5 free 0xc30
5 free 0xc40
5 free 0xc50
5 free 0xc70
5 alloc 0x1220 16
5 alloc 0x1230 16
5 alloc 0x1240 16
5 alloc 0x1250 16
5 free 0xc80
5 free 0xc90
5 alloc 0x1260 16
5 free 0xca0
5 free 0xcb0
5 alloc 0x1270 16
5 free 0xcc0
5 alloc 0x1280 16
5 free 0xcd0
5 free 0xce0
5 free 0xcf0
5 free 0xd00
5 free 0xd10
5 free 0xd20
5 alloc 0x1290 16
5 alloc 0x12a0 16
5 alloc 0x12b0 16
5 free 0xd30
5 free 0xd40
5 alloc 0x12c0 16
5 alloc 0x12d0 16
5 free 0xd60
5 alloc 0x12e0 16
5 free 0xd70
5 alloc 0x12f0 16
5 alloc 0x1300 16
5 free 0xd80
5 free 0xd90
5 free 0xda0
5 free 0xdb0
5 free 0xdc0
5 free 0xdd0
5 free 0xde0
5 free 0xdf0
5 free 0xe00
5 free 0xe10
5 free 0xe20
5 free 0xe30
5 alloc 0x1310 16
5 free 0xe40
5 alloc 0x1320 16
5 alloc 0x1330 16
5 alloc 0x1340 16
5 free 0xe50
5 alloc 0x1350 16
5 alloc 0x1360 16
5 free 0xe60
5 free 0xe70
5 alloc 0x1370 16
5 free 0xe80
5 free 0xe90
5 free 0xea0
5 alloc 0x1380 16
5 alloc 0x1390 16
5 free 0xeb0
5 alloc 0x13a0 16
5 alloc 0x13b0 16
5 alloc 0x13c0 16
5 free 0xec0
5 free 0xed0
5 free 0xee0
5 alloc 0x13d0 16
5 alloc 0x13e0 16
5 alloc 0x13f0 16
5 alloc 0x1400 16
5 alloc 0x1410 16
5 alloc 0x1420 16
5 free 0xef0
5 free 0xf00
5 alloc 0x1430 16
5 alloc 0x1440 16
5 alloc 0x1450 16
5 alloc 0x1460 16
5 alloc 0x1470 16
5 alloc 0x1480 16
5 alloc 0x1490 16
5 alloc 0x14a0 16
5 free 0xf10
5 alloc 0x14b0 16
5 alloc 0x14c0 16
5 alloc 0x14d0 16
5 free 0xf20
5 alloc 0x14e0 16
5 alloc 0x14f0 16
5 free 0xf30
5 alloc 0x1500 16
5 alloc 0x1510 16
5 alloc 0x1520 16
5 alloc 0x1530 16
5 alloc 0x1540 16
5 free 0xf40
5 free 0xf50
5 free 0xf60
5 alloc 0x1550 16
5 alloc 0x1560 16
5 free 0xf70
5 free 0xf80
5 free 0xf90
5 alloc 0x1570 16
5 alloc 0x1580 16
5 alloc 0x1590 16
5 alloc 0x15a0 16
5 free 0xfa0
5 free 0xfb0
5 free 0xfc0
5 free 0xfd0
5 alloc 0x15b0 16
5 alloc 0x15c0 16
5 alloc 0x15d0 16
5 free 0xfe0
5 free 0xff0
5 alloc 0x15e0 16
5 alloc 0x15f0 16
5 alloc 0x1600 16
5 alloc 0x1610 16
5 alloc 0x1620 16
5 alloc 0x1630 16
5 alloc 0x1640 16
5 free 0x1000
5 free 0x1010
5 free 0x1020
5 free 0x1030
5 alloc 0x1650 16
5 alloc 0x1660 16
5 alloc 0x1670 16
5 alloc 0x1680 16
5 alloc 0x1690 16
5 free 0x1040
5 alloc 0x16a0 16
5 alloc 0x16b0 16
5 free 0x1050
5 free 0x1060
5 free 0x1070
5 alloc 0x16c0 16
5 alloc 0x16d0 16
5 alloc 0x16e0 16
5 alloc 0x16f0 16
5 alloc 0x1700 16
5 free 0x1080
5 alloc 0x1710 16
5 alloc 0x1720 16
5 alloc 0x1730 16
5 alloc 0x1740 16
5 alloc 0x1750 16
5 alloc 0x1760 16
5 alloc 0x1770 16
5 alloc 0x1780 16
5 alloc 0x1790 16
5 alloc 0x17a0 16
5 free 0x1090
5 alloc 0x17b0 16
5 alloc 0x17c0 16
5 alloc 0x17d0 16
5 alloc 0x17e0 16
5 alloc 0x17f0 16
5 alloc 0x1800 16
5 alloc 0x1810 16
5 free 0x10a0
5 alloc 0x1820 16
5 alloc 0x1830 16
5 free 0x10f0
5 alloc 0x1840 16
5 alloc 0x1850 16
5 alloc 0x1860 16
5 alloc 0x1870 16
5 alloc 0x1880 16
5 alloc 0x1890 16
5 alloc 0x18a0 16
5 alloc 0x18b0 16
5 alloc 0x18c0 16
5 alloc 0x18d0 16
5 alloc 0x18e0 16
5 alloc 0x18f0 16
5 alloc 0x1900 16
5 free 0x1100
5 free 0x1110
5 free 0x1120
5 free 0x1130
5 free 0x1140
5 free 0x1150
5 free 0x1160
5 free 0x1170
5 free 0x1180
5 free 0x11b0
5 free 0x11c0
5 free 0x11d0
5 free 0x11e0
5 free 0x11f0
5 free 0x1200
5 free 0x1210
5 alloc 0x1910 16
5 alloc 0x1920 16
5 alloc 0x1930 16
5 alloc 0x1940 16
5 alloc 0x1950 16
5 alloc 0x1960 16
5 alloc 0x1970 16
5 alloc 0x1980 16
5 alloc 0x1990 16
5 alloc 0x19a0 16
5 alloc 0x19b0 16
5 alloc 0x19c0 16
5 alloc 0x19d0 16
5 alloc 0x19e0 16
5 alloc 0x19f0 16
5 alloc 0x1a00 16
5 alloc 0x1a10 16
5 alloc 0x1a20 16
5 alloc 0x1a30 16
5 alloc 0x1a40 16
5 alloc 0x1a50 16
5 alloc 0x1a60 16
5 alloc 0x1a70 16
5 alloc 0x1a80 16
5 alloc 0x1a90 16
5 alloc 0x1aa0 16
5 alloc 0x1ab0 16
5 free 0x1220
5 free 0x1230
5 free 0x1240
5 alloc 0x1ac0 16
5 alloc 0x1ad0 16
5 free 0x1250
5 free 0x1260
5 free 0x1270
5 alloc 0x1ae0 16
5 alloc 0x1af0 16
5 alloc 0x1b00 16
5 free 0x1280
5 alloc 0x1b10 16
5 alloc 0x1b20 16
5 alloc 0x1b30 16
5 alloc 0x1b40 16
5 alloc 0x1b50 16
5 alloc 0x1b60 16
5 alloc 0x1b70 16
5 alloc 0x1b80 16
5 alloc 0x1b90 16
5 alloc 0x1ba0 16
5 alloc 0x1bb0 16
5 alloc 0x1bc0 16
5 alloc 0x1bd0 16
5 alloc 0x1be0 16
5 alloc 0x1bf0 16
5 free 0x1290
5 free 0x12a0
5 free 0x12b0
5 alloc 0x1c00 16
5 alloc 0x1c10 16
5 alloc 0x1c20 16
5 alloc 0x1c30 16
5 alloc 0x1c40 16
5 alloc 0x1c50 16
5 alloc 0x1c60 16
5 alloc 0x1c70 16
5 free 0x12c0
5 alloc 0x1c80 16
5 alloc 0x1c90 16
5 free 0x12d0
5 free 0x12e0
5 alloc 0x1ca0 16
5 free 0x12f0
5 alloc 0x1cb0 16
5 alloc 0x1cc0 16
5 alloc 0x1cd0 16
5 alloc 0x1ce0 16
5 alloc 0x1cf0 16
5 alloc 0x1d00 16
5 alloc 0x1d10 16
5 alloc 0x1d20 16
5 alloc 0x1d30 16
5 alloc 0x1d40 16
5 alloc 0x1d50 16
5 alloc 0x1d60 16
5 alloc 0x1d70 16
5 alloc 0x1d80 16
5 alloc 0x1d90 16
5 alloc 0x1da0 16
5 alloc 0x1db0 16
5 alloc 0x1dc0 16
5 alloc 0x1dd0 16

5 alloc 0x360 16
5 alloc 0x370 16
5 alloc 0x380 16
5 alloc 0x390 16
5 alloc 0x3a0 16
5 alloc 0x3b0 16
5 alloc 0x3c0 16
5 alloc 0x3d0 16
5 alloc 0x3e0 16
5 alloc 0x3f0 16
5 alloc 0x400 16
5 alloc 0x410 16
5 alloc 0x420 16
5 alloc 0x430 16
5 alloc 0x440 16
5 alloc 0x450 16
5 alloc 0x460 16
5 alloc 0x470 16
5 alloc 0x480 16
5 alloc 0x490 16
5 alloc 0x4a0 16
5 alloc 0x4b0 16
5 alloc 0x4c0 16
5 alloc 0x4d0 16
5 alloc 0x4e0 16
5 alloc 0x4f0 16
5 alloc 0x500 16
5 alloc 0x510 16
5 alloc 0x520 16
5 alloc 0x530 16
5 alloc 0x540 16
5 alloc 0x550 16
5 alloc 0x560 16
5 alloc 0x570 16
5 alloc 0x580 16
5 alloc 0x590 16
5 alloc 0x5a0 16
5 alloc 0x5b0 16
5 alloc 0x5c0 16
5 alloc 0x5d0 16
5 alloc 0x5e0 16
5 alloc 0x5f0 16
5 alloc 0x600 16
5 alloc 0x610 16
5 alloc 0x620 16
5 alloc 0x630 16
5 alloc 0x640 16
5 alloc 0x650 16
5 alloc 0x660 16
5 alloc 0x670 16
5 alloc 0x680 16

5 alloc 0x730 16
5 alloc 0x740 16
5 alloc 0x750 16
5 alloc 0x760 16
5 alloc 0x770 16
5 alloc 0x780 16
5 alloc 0x790 16
5 alloc 0x7a0 16
5 alloc 0x7b0 16
5 alloc 0x7c0 16
5 alloc 0x7d0 16
5 alloc 0x7e0 16
5 alloc 0x7f0 16
5 alloc 0x800 16
5 alloc 0x810 16
5 alloc 0x820 16
5 alloc 0x830 16
5 alloc 0x840 16
5 alloc 0x850 16
5 alloc 0x860 16
5 alloc 0x870 16
5 alloc 0x880 16
5 free 0x360
5 alloc 0x890 16
5 alloc 0x8a0 16
5 alloc 0x8b0 16
5 alloc 0x8c0 16
5 free 0x370
5 alloc 0x8d0 16
5 alloc 0x8e0 16
5 alloc 0x8f0 16
5 free 0x380
5 alloc 0x900 16
5 alloc 0x910 16
5 alloc 0x920 16
5 free 0x390
5 free 0x3a0
5 free 0x3b0
5 alloc 0x930 16
5 alloc 0x940 16
5 alloc 0x950 16
5 alloc 0x960 16
5 alloc 0x970 16
5 alloc 0x980 16
5 alloc 0x990 16
5 alloc 0x9a0 16
5 free 0x3f0
5 alloc 0x9b0 16
5 free 0x400
5 free 0x410
5 alloc 0x9c0 16
5 free 0x420
5 free 0x430
5 free 0x440
5 alloc 0x9d0 16
5 free 0x450
5 free 0x480
5 free 0x490
5 free 0x4a0
5 free 0x4b0
5 free 0x4c0
5 alloc 0x9e0 16
5 alloc 0x9f0 16
5 alloc 0xa00 16
5 alloc 0xa10 16
5 alloc 0xa20 16
5 alloc 0xa30 16
5 free 0x4d0
5 free 0x4e0
5 free 0x4f0
5 free 0x500
5 free 0x510
5 alloc 0xa40 16
5 free 0x520
5 alloc 0xa50 16
5 free 0x530
5 free 0x540
5 free 0x550
5 free 0x560
5 alloc 0xa60 16
5 free 0x570
5 free 0x580
5 alloc 0xa70 16
5 alloc 0xa80 16
5 free 0x590
5 alloc 0xa90 16
5 free 0x5a0
5 free 0x5b0
5 alloc 0xaa0 16
5 alloc 0xab0 16
5 free 0x5c0
5 alloc 0xac0 16
5 free 0x5d0
5 free 0x5e0
5 alloc 0xad0 16
5 alloc 0xae0 16
5 free 0x600
5 free 0x610
5 free 0x620
5 free 0x630
5 free 0x640
5 free 0x650
5 free 0x660
5 alloc 0xaf0 16
5 free 0x670
5 alloc 0xb00 16
5 alloc 0xb10 16
5 free 0x680
5 free 0x690
5 free 0x6a0
5 free 0x6b0
5 free 0x6c0
5 alloc 0xb20 16
5 free 0x6d0
5 alloc 0xb30 16
5 alloc 0xb40 16
5 free 0x6e0
5 free 0x6f0
5 alloc 0xb50 16
5 alloc 0xb60 16
5 alloc 0xb70 16
5 free 0x700
5 alloc 0xb80 16
5 free 0x720
5 free 0x730
5 alloc 0xb90 16
5 alloc 0xba0 16
5 alloc 0xbb0 16
5 free 0x740
5 alloc 0xbc0 16
5 alloc 0xbd0 16
5 alloc 0xbe0 16
5 free 0x750
5 free 0x760
5 free 0x770
5 alloc 0xbf0 16
5 free 0x780
5 free 0x790
5 alloc 0xc00 16
5 alloc 0xc10 16
5 free 0x7a0
5 free 0x7b0
5 free 0x7c0
5 free 0x7d0
5 alloc 0xc20 16
5 alloc 0xc30 16
5 free 0x7e0
5 free 0x7f0
5 alloc 0xc40 16
5 free 0x800
5 alloc 0xc50 16
5 alloc 0xc60 16
5 alloc 0xc70 16
5 free 0x810
5 free 0x820
5 alloc 0xc80 16
5 alloc 0xc90 16
5 free 0x830
5 free 0x840
5 free 0x850
5 alloc 0xca0 16
5 alloc 0xcb0 16
5 alloc 0xcc0 16
5 alloc 0xcd0 16
5 free 0x860
5 free 0x870
5 alloc 0xce0 16
5 free 0x880
5 alloc 0xcf0 16
5 alloc 0xd00 16
5 free 0x890
5 alloc 0xd10 16
5 free 0x8a0
5 free 0x8b0
5 free 0x8c0
5 alloc 0xd20 16
5 alloc 0xd30 16
5 alloc 0xd40 16
5 free 0x8d0
5 free 0x8e0
5 free 0x8f0
5 alloc 0xd50 16
5 alloc 0xd60 16
5 alloc 0xd70 16
5 alloc 0xd80 16
5 alloc 0xd90 16
5 alloc 0xda0 16
5 alloc 0xdb0 16
5 free 0x900
5 free 0x910
5 alloc 0xdc0 16
5 alloc 0xdd0 16
5 alloc 0xde0 16
5 alloc 0xdf0 16
5 alloc 0xe00 16
5 alloc 0xe10 16
5 alloc 0xe20 16
5 alloc 0xe30 16
5 free 0x920
5 free 0x930
5 alloc 0xe40 16
5 free 0x940
5 alloc 0xe50 16

5 alloc 0x690 16
5 alloc 0x6a0 16
5 alloc 0x6b0 16
5 alloc 0x6c0 16
5 alloc 0x6d0 16
5 alloc 0x6e0 16
5 alloc 0x6f0 16
5 alloc 0x700 16
5 alloc 0x710 16
5 alloc 0x720 16
5 alloc 0x1de0 16
5 alloc 0x1df0 16
5 alloc 0x1e00 16
5 alloc 0x1e10 16
5 alloc 0x1e20 16
5 alloc 0x1e30 16
5 free 0x1310
5 alloc 0x1e40 16
5 alloc 0x1e50 16
5 free 0x1320
5 alloc 0x1e60 16
5 free 0x1330
5 alloc 0x1e70 16
5 alloc 0x1e80 16
5 free 0x1340
5 free 0x1350
5 free 0x1360
5 alloc 0x1e90 16
5 alloc 0x1ea0 16
5 alloc 0x1eb0 16
5 alloc 0x1ec0 16
5 alloc 0x1ed0 16
5 alloc 0x1ee0 16
5 alloc 0x1ef0 16
5 alloc 0x1f00 16
5 alloc 0x1f10 16
5 alloc 0x1f20 16
5 alloc 0x1f30 16
5 alloc 0x1f40 16
5 alloc 0x1f50 16
5 alloc 0x1f60 16
5 alloc 0x1f70 16
5 alloc 0x1f80 16
5 alloc 0x1f90 16
5 alloc 0x1fa0 16
5 alloc 0x1fb0 16
5 alloc 0x1fc0 16
5 alloc 0x1fd0 16
5 alloc 0x1fe0 16
5 alloc 0x1ff0 16
5 alloc 0x2000 16
5 alloc 0x2010 16
5 alloc 0x2020 16
5 alloc 0x2030 16
5 alloc 0x2040 16
5 alloc 0x2050 16
5 alloc 0x2060 16
5 alloc 0x2070 16
5 alloc 0x2080 16
5 alloc 0x2090 16
5 alloc 0x20a0 16
5 alloc 0x20b0 16
5 alloc 0x20c0 16
5 alloc 0x20d0 16
5 alloc 0x20e0 16
5 alloc 0x20f0 16
5 alloc 0x2100 16
5 alloc 0x2110 16
5 alloc 0x2120 16
5 alloc 0x2130 16
5 alloc 0x2140 16
5 alloc 0x2150 16
5 alloc 0x2160 16
5 alloc 0x2170 16
5 alloc 0x2180 16
5 alloc 0x2190 16
5 alloc 0x21a0 16
5 alloc 0x21b0 16
5 alloc 0x21c0 16
5 alloc 0x21d0 16
5 alloc 0x21e0 16
5 alloc 0x21f0 16
5 alloc 0x2200 16
5 alloc 0x2210 16
5 alloc 0x2220 16
5 alloc 0x2230 16
5 alloc 0x2240 16
5 alloc 0x2250 16
5 alloc 0x2260 16
5 alloc 0x2270 16
5 alloc 0x2280 16
5 alloc 0x2290 16
5 alloc 0x22a0 16
5 alloc 0x22b0 16
5 alloc 0x22c0 16
5 alloc 0x22d0 16
5 alloc 0x22e0 16
5 alloc 0x22f0 16
5 alloc 0x2300 16
5 alloc 0x2310 16
5 alloc 0x2320 16
5 alloc 0x2330 16
5 alloc 0x2340 16
5 alloc 0x2350 16
5 alloc 0x2360 16
5 alloc 0x2370 16
5 alloc 0x2380 16
5 alloc 0x2390 16
5 alloc 0x23a0 16
5 alloc 0x23b0 16
5 alloc 0x23c0 16
5 alloc 0x23d0 16
5 alloc 0x23e0 16
5 alloc 0x23f0 16
5 alloc 0x2400 16
5 alloc 0x2410 16
5 alloc 0x2420 16
5 alloc 0x2430 16
5 alloc 0x2440 16
5 alloc 0x2450 16
5 alloc 0x2460 16
5 alloc 0x2470 16
5 alloc 0x2480 16
5 alloc 0x2490 16
5 alloc 0x24a0 16
5 alloc 0x24b0 16
5 alloc 0x24c0 16
5 alloc 0x24d0 16
5 alloc 0x24e0 16
5 alloc 0x24f0 16
5 alloc 0x2500 16
5 alloc 0x2510 16
5 alloc 0x2520 16
5 alloc 0x2530 16
5 alloc 0x2540 16
5 alloc 0x2550 16
5 alloc 0x2560 16
5 alloc 0x2570 16
5 alloc 0x2580 16
5 alloc 0x2590 16
5 alloc 0x25a0 16
5 alloc 0x25b0 16
5 alloc 0x25c0 16
5 alloc 0x25d0 16
5 alloc 0x25e0 16
5 alloc 0x25f0 16
5 alloc 0x2600 16
5 alloc 0x2610 16
