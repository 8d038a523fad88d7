# The limits and patterns here are made up. Use the ones supplied for your own machines.

# What each oil contains when it's fresh, in ppm
oil 15w40 iron 1 silicon 6 sodium 4
oil hydraulic silicon 3

machine Tractor engine: holds 28 of 15w40
limit iron 100 change-oil
limit iron 150 inspect
limit copper 40 inspect
rate-limit iron 50 inspect
pattern dirt in the air intake: inspect if silicon over 10 and aluminum over 5 and iron rising
pattern coolant leak: inspect if sodium over 25 and potassium over 15

columns                iron copper aluminum silicon sodium potassium
2025-09-02 3800 change
2025-10-20 4000 sample 25   4      2        9       5      1
2025-10-20 4000 change
2026-05-10 4120 top-up 3
2026-06-01 4250 sample 29   5      3        9       5      2
2026-06-01 4250 change
2026-09-20 4350 top-up 4
2026-10-25 4450 sample 68   5      9        27      6      1

machine Tractor hydraulics: holds 160 of hydraulic
limit copper 60 change-oil
watch iron

columns                iron copper
2025-10-20 4000 sample 30   55
2026-06-01 4250 sample 33   59
2026-10-25 4450 sample 35   62

machine Combine engine: holds 30 of 15w40
limit iron 100 change-oil
pattern coolant leak: inspect if sodium over 25 and potassium over 15

columns                iron sodium potassium
2025-09-15 1500 change
2025-11-10 1700 sample 31   6      2
2025-11-10 1700 change
2026-10-15 1820 top-up 5
2026-11-08 1910 sample 30   7      2
