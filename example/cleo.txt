sheet Cleo
away 2027-02-06

score table 1
score cat 1
score dishes 5
score sweep 3
score cook 2
score trash 5
score laundry 2
score vacuum 4
score bathroom 4
score oven 5
