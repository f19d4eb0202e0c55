sheet Dev

score table 3
score cat 2
score dishes 7
score sweep 2
score cook 8
score trash 9
score laundry 6
score vacuum 3
score bathroom 10
score oven 10
