# Smallest Survey Correction

An HTTP service that checks survey forms against consistency rules, finds the fewest fields to
change, and borrows their replacements from the most similar clean form.
