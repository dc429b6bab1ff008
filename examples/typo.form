# The wages should be 52000, and the retirement contribution should be 6500.
main_job        = 48000 verified
second_job      =  4000 verified
wages           = 25000
interest        =   300 verified
tips            =  1200
total_income    = 52300
earned_income   = 53200
adjusted_income = 47000
retirement      =  5600
deduction       = 14600 verified
gifts           =   400 verified
taxable_income  = 32000
