sheet Ben
away 2027-02-20 to 2027-02-26

score table 30
score cat 10
score dishes 50
score sweep 40
score cook 90
score trash 20
score laundry 70
score vacuum 30
score bathroom 80
score oven 100
