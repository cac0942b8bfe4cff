Stop on fail: off
LOT A123
WAFER 08
WAFER START
DIE X=0 Y=0
  Test             Value    Pass/Fail
  100 CONT_OPEN    0.61 V   PASS
BIN 1
DIE X=1 Y=0
  Test             Value    Pass/Fail
  100 CONT_OPEN    1.80 V   FAIL
      failing pins: IO3
BIN 4
Pass: 1 Fail: 1
