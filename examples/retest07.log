LOT A123
WAFER 07
DIE X=2 Y=0
  100 CONT_OPEN    0.63 V   PASS
  200 VDD_LEAK     1.4 uA   PASS
  210 VDD_LEAK_HI  3.1 uA   PASS
  300 SCAN_CHAIN            PASS
BIN 1
