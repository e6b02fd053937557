4967563 alloc 0x13a30 16
4974335 alloc 0x19580 2048
gap 1
4989418 alloc 0x20b40 128
4989587 alloc 0x19580 2048
4989757 free 0x19580
4989909 free 0x20b40
5002637 alloc 0x19580 2048
5002944 alloc 0x20b40 128
5003700 free 0x20b40
5004470 free 0x19580
5011604 alloc 0x19580 2048
5013121 free 0x19580
5013763 alloc 0x20b40 128
5013956 free 0x20b40
5015135 alloc 0x19580 2048
5015231 alloc 0x20b40 128
5016176 alloc 0x28050 512
5016567 free 0x28050
5017679 free 0x20b40
5017785 free 0x19580
5019251 alloc 0x20b40 128
5027831 alloc 0x28050 512
5030128 free 0x28050
5030519 free 0x20b40
5032676 alloc 0x20b40 128
5035882 free 0x20b40
5036323 alloc 0x20b40 128
5036498 alloc 0x28050 512
5036675 alloc 0x19580 2048

2961548 alloc 0x21d00 2048
2961720 free 0x13d00
2973779 alloc 0x18820 128
2975617 free 0x18820
2977616 alloc 0x18820 128
2978005 free 0x18820
2987983 alloc 0x13d00 512
2988197 alloc 0x18820 128
2988902 free 0x18820
2989358 free 0x13d00
2991431 alloc 0x18820 128
2992883 free 0x18820
2993633 alloc 0x18820 128
2995473 free 0x18820
3008043 alloc 0x18820 128
3010859 free 0x18820
3011465 alloc 0x18820 128
3011475 free 0x18820

1026263 alloc 0x13650 128
1066381 alloc 0x250f0 32
1066954 free 0x21d00
1067223 free 0x13a30
1067305 free 0x250f0
1067936 alloc 0x250f0 32
1070641 alloc 0x21d00 2048
1071105 free 0x21d00

3005176 alloc 0x1e320 16
3006866 alloc 0x1e5d0 32
3048431 free 0x1bd90

2003552 alloc 0x17410 64
2004347 free 0x17410
2005097 alloc 0x17410 64
2005334 alloc 0x18610 16
2005557 free 0x17410
2006227 alloc 0x17410 64
2007804 free 0x17410
2008967 alloc 0x17410 64
2009452 free 0x17410
2009500 alloc 0x17410 64
2011584 free 0x17410
2019096 alloc 0x17410 64
2019609 free 0x17410
2072737 free 0x13650
2073797 free 0x1e320
2075239 alloc 0x1e320 16

3623475 alloc 0x1bd90 64

539445 alloc 0x13d00 512
569507 free 0x1e5d0
584839 alloc 0x1e5d0 32
