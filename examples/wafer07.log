LOT A123
WAFER 07
DIE X=0 Y=0
  100 CONT_OPEN    0.61 V   PASS
  200 VDD_LEAK     1.2 uA   PASS
  210 VDD_LEAK_HI  3.0 uA   PASS
  300 SCAN_CHAIN            PASS
BIN 1
DIE X=1 Y=0
  100 CONT_OPEN    0.60 V   PASS
  200 VDD_LEAK     1.9 uA   PASS
  210 VDD_LEAK_HI  14.2 uA  FAIL
BIN 4
DIE X=2 Y=0
  300 SCAN_CHAIN            FAIL
  100 CONT_OPEN    1.80 V   FAIL
BIN 6
DIE X=3 Y=0
  100 CONT_OPEN    1.75 V   FAIL
BIN 9
DIE X=3 Y=0
  100 CONT_OPEN    0.62 V   PASS
BIN 1
DIE X=4 Y=0
  100 CONT_OPEN    0.59 V   PASS
  220 VDD_LEAK_LO  8.8 uA   FAIL
BIN 4
