expect "{Percentage { fraction: Fraction(1, 8) }}" == "12.5%"
expect "{Percentage { fraction: Fraction(-4, 3) }}" == "-133 1/3%"
expect Percentage { fraction: Fraction(1, 250) }.basis_points() == Fraction(40)
