# A made-up return of 50 boxes. Each check works out one line from those above it.
wages:        wages = main_job + second_job + tips
se_base:      se_base = percent(92.35, max(0, profit))
se_pension:   se_pension = percent(12.4, min(se_base, max(0, 168600 - wages)))
se_health:    se_health = percent(2.9, se_base)
se_tax:       se_tax = se_pension + se_health
half_se_tax:  half_se_tax = percent(50, se_tax)
net_gain:     net_gain = max(gains - losses, -3000)
other_income: other_income = wages + interest + dividends + profit + net_gain
benefit_part: benefit_part = min(percent(85, benefits), max(0, percent(50, other_income - 25000)))
income:       income = other_income + benefit_part
loan_part:    loan_part = min(loan_interest, 2500)
adjustments:  adjustments = half_se_tax + loan_part + retirement
agi:          agi = income - adjustments

bills_floor:  bills_floor = percent(7.5, agi)
medical:      medical = max(0, bills - bills_floor)
taxes_paid:   taxes_paid = min(state_tax + property_tax, 10000)
charity:      charity = min(gifts, percent(60, agi))
itemized:     itemized = medical + taxes_paid + mortgage + charity
deduction:    deduction = max(itemized, 14600)
business:     business = min(percent(20, profit - half_se_tax), percent(20, max(0, agi - deduction)))
taxable:      taxable = max(0, agi - deduction - business)

tax:          tax = percent(10, min(taxable, 11600)) + percent(12, max(0, min(taxable, 47150) - 11600)) + percent(22, max(0, min(taxable, 100525) - 47150)) + percent(24, max(0, taxable - 100525))
care_limit:   care_limit = max(0, care_costs - percent(5, max(0, agi - 150000)))
credit:       credit = min(care_limit, tax)
after_credit: after_credit = tax - credit
total_tax:    total_tax = after_credit + se_tax
withheld:     withheld = main_withheld + second_withheld
paid:         paid = withheld + estimated
refund:       refund = max(0, paid - total_tax)
owed:         owed = max(0, total_tax - paid)
