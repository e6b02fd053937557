769552 alloc 0x10880 512
769592 alloc 0x10a80 1024
769666 alloc 0x10e80 2048
770371 alloc 0x12c40 2048
770469 alloc 0x13c40 32
770536 alloc 0x13c60 16
770650 free 0x13c60
770704 free 0x13c40
771201 free 0x12c40
771692 free 0x10e80
771886 free 0x10a80
772165 free 0x10880
772357 alloc 0x13c40 32
772456 alloc 0x160e0 64
773259 alloc 0x177a0 64
773607 free 0x177a0
774099 free 0x160e0
774162 free 0x13c40
774192 alloc 0x13c40 32
gap
775076 alloc 0x10a80 1024
775393 alloc 0x160e0 64
775502 free 0x160e0
775703 free 0x10a80
775735 free 0x178e0
775843 free 0x17860
776060 free 0x13c60
776275 free 0x13c40
776342 alloc 0x13c60 16
776647 alloc 0x10a80 1024
776920 alloc 0x17860 128
777151 alloc 0x182b0 16
777162 alloc 0x13c40 32
777272 alloc 0x160e0 64
778113 free 0x160e0
778251 free 0x13c40
778319 free 0x182b0
778492 free 0x17860
779110 free 0x10a80
779238 free 0x13c60
779517 alloc 0x160e0 64
779702 alloc 0x10e80 2048
779763 alloc 0x177a0 64

77474 alloc 0x15290 16
77605 free 0x177a0
77692 free 0x15290
77846 alloc 0x177a0 64
77950 alloc 0x19860 256
78089 alloc 0x19a60 512
78272 free 0x19a60
79075 free 0x19860
79263 free 0x177a0
79668 alloc 0x177a0 64
80246 free 0x177a0
80525 alloc 0x19a60 512
80564 alloc 0x18750 128
80585 alloc 0x15290 16
80818 free 0x18750
80897 free 0x19a60
81055 alloc 0x1a200 16
81432 alloc 0x1a210 16
81866 alloc 0x19a60 512
81944 alloc 0x18750 128
82346 alloc 0x177a0 64
82381 free 0x177a0
