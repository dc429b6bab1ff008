# A made-up income tax form.
w2_total:      wages = main_job + second_job
income:        total_income = wages + interest
earned:        earned_income = wages + tips
adjusted:      adjusted_income = total_income + tips - retirement
taxable:       taxable_income = adjusted_income - deduction - gifts

retirement_cap: retirement <= 7000
gift_cap:       2 * gifts <= adjusted_income
gift_floor:     gifts >= 0
deduction_cap:  deduction <= 14600
