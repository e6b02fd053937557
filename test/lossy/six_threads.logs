2535032 alloc 0x10820 2048
2538595 free 0x10820
2538945 alloc 0x170e0 1024
2539382 alloc 0x17560 1024
2540355 alloc 0x10820 2048
2542264 free 0x10820
2542973 free 0x17560
2543487 free 0x170e0
2567323 alloc 0x170e0 1024
gap 4
2571387 alloc 0x10820 2048
2571930 alloc 0x170e0 1024
2573011 free 0x170e0
2573640 free 0x10820
2574948 alloc 0x170e0 1024
2575339 alloc 0x10820 2048
2576883 free 0x10820
2577318 free 0x170e0
2577565 alloc 0x170e0 1024
2602184 alloc 0x10820 2048
2604174 free 0x10820
2605299 free 0x170e0
2608046 alloc 0x10820 2048
2610168 free 0x10820

2256741 alloc 0x338d0 16
2256863 free 0x338d0
2258197 alloc 0x339c0 256
2260804 free 0x339c0
2261432 alloc 0x338d0 16

2174436 free 0x12db0
2199599 free 0x27870
gap 1
2201445 alloc 0x3eec0 64
2201945 alloc 0x12db0 32
2202196 free 0x12db0
2202393 free 0x3eec0
2202828 free 0x27870
2203950 alloc 0x12db0 32
2204868 free 0x12db0

4087918 alloc 0x27870 64
4118347 alloc 0x39e00 16
4120137 free 0x39e00
4148993 alloc 0x39e00 16

3449870 alloc 0x12db0 32
3452264 free 0x12db0
3453712 alloc 0x12db0 32
3453940 alloc 0x17960 64
3453984 alloc 0x179a0 32
3453999 free 0x179a0
3454079 free 0x17960
3454518 free 0x12db0
3479632 alloc 0x12db0 32

2499082 alloc 0x28f60 32
2500420 free 0x28f60
2501120 alloc 0x28f60 32
2502671 free 0x28f60
2503242 alloc 0x28f60 32
2504351 free 0x28f60
2505464 alloc 0x28f60 32
2505845 free 0x28f60
2506923 alloc 0x28f60 32
2508030 free 0x28f60
2536673 alloc 0x28f60 32
