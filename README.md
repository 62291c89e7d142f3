# Balloon Text Fitter

Breaks comic dialogue into centered lines for the smallest oval balloon.
