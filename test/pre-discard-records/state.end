
1481493113 2748 16 2 2014
