# This thread's clock is behind, and it lost an event.
50 free 0x1000
150 free 0x1000
gap 1
350 alloc 0x3000 16
