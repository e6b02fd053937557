741576 free 0x11080
745336 alloc 0x11080 128
747789 free 0x11080
748665 alloc 0x11080 128
750968 free 0x11080
751537 alloc 0x11080 128
755444 free 0x11080
760247 alloc 0x11080 128
760578 free 0x156f0

gap 1
1872694 free 0x1b780
1873430 alloc 0x1b780 128
1875861 free 0x1b780
1876121 alloc 0x1b780 128
1878457 free 0x1b780
1878700 alloc 0x14730 64
1878989 alloc 0x1b780 128
1880703 free 0x1b780
1880923 free 0x14730
1881830 alloc 0x14730 64
1882924 free 0x14730
1883951 alloc 0x1b780 128
1884304 alloc 0x14730 64
1886485 free 0x14730
1886797 free 0x1b780
1892103 alloc 0x1b780 128
1895522 free 0x1b780
1897432 alloc 0x14730 64
1897811 free 0x14730
1899757 alloc 0x1b780 128
1899795 alloc 0x14730 64
1899872 free 0x14730
1900016 free 0x1b780
1900786 alloc 0x1b780 128
1902487 free 0x1b780
1903385 alloc 0x14730 64
1904106 free 0x14730
1906170 alloc 0x14730 64
1909422 free 0x14730
1909767 alloc 0x1b780 128
1909893 free 0x1b780
1910434 alloc 0x1b780 128
1911610 free 0x1b780
1913982 alloc 0x14730 64
1915218 free 0x14730
1915920 alloc 0x1b780 128
1918443 free 0x1b780
1919056 alloc 0x1b780 128
1921041 free 0x1b780
1922423 alloc 0x1b780 128
1924184 free 0x1b780
1924949 alloc 0x1b780 128
1925854 free 0x1b780
1926383 alloc 0x1b780 128
1926856 free 0x1b780
1927703 alloc 0x1b780 128
1927936 alloc 0x14730 64
1929251 free 0x14730
1929402 free 0x1b780
1931276 alloc 0x14730 64
1931402 alloc 0x1b780 128
1933105 free 0x1b780

2312713 alloc 0x11080 128
2313320 alloc 0x156f0 64
2314486 free 0x156f0
2314678 free 0x11080
2315019 alloc 0x156f0 64
2315069 free 0x156f0
2315560 alloc 0x11080 128
2315611 alloc 0x156f0 64
2318314 free 0x156f0
2318478 free 0x11080
2320109 alloc 0x11080 128
2322800 alloc 0x156f0 64
