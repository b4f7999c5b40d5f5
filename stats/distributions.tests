expect normal_half_width(0.5).is_near(0.6744897501960817, 1e-12)
expect normal_half_width(0.8).is_near(1.2815515655446004, 1e-12)
expect normal_half_width(0.95).is_near(1.959963984540054, 1e-12)
expect normal_half_width(0.999999).is_near(4.891638475699, 1e-9)
