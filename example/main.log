# This thread hands a buffer to the worker twice, and later frees a block twice.
1000 alloc 0x1000 64
1100 alloc 0x1000 64
1200 alloc 0x2000 256
1400 alloc 0x2080 32
1500 free 0x2080
1600 free 0x2080
