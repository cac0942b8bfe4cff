test,bin
CONT_OPEN,9
VDD_LEAK,4
VDD_LEAK_HI,5
SCAN_CHAIN,6
