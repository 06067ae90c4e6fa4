tick 0.1s
minimum 1s
pause 3s
background street  soft 14.2s  hard 6.3s
region face        soft -1/3   hard +0
region sky         soft +1     hard 8s
