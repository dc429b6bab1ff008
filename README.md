# Which Box Is Wrong

Finds the smallest sets of entries that could explain a tax form's failed checks.

    which-box RULES FORM
