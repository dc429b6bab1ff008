# A filled-in form for return.rules. The dividends should be 1840.
main_job        = 61400 verified
second_job      =  8200 verified
tips            =  1350
profit          = 12600
gains           =  2400
losses          =   900
interest        =   310
dividends       =  1480
benefits        =     0
loan_interest   =  1120
retirement      =  4000
bills           =  7900
state_tax       =  4300
property_tax    =  6100
gifts           =  1500
mortgage        =  7250
care_costs      =  1200
main_withheld   =  6900 verified
second_withheld =   620 verified
estimated       =  1500

# The lines that were worked out from those.
wages           = 70950
se_base         = 11636
se_pension      =  1443
se_health       =   337
se_tax          =  1780
half_se_tax     =   890
net_gain        =  1500
other_income    = 87200
benefit_part    =     0
income          = 87200
loan_part       =  1120
adjustments     =  6010
agi             = 81190
bills_floor     =  6089
medical         =  1811
taxes_paid      = 10000
charity         =  1500
itemized        = 20561
deduction       = 20561
business        =  2342
taxable         = 58287
tax             =  7876
care_limit      =  1200
credit          =  1200
after_credit    =  6676
total_tax       =  8456
withheld        =  7520
paid            =  9020
refund          =   564
owed            =     0
