# Rue Mouffetard, 30 x 40. One tick is a tenth of a second on my timer.
minimum 10
pause 30
background street  soft 120  hard 40
region face        soft 100  hard 40
region doorway     soft  85  hard 55
region sky         soft 180  hard 40
