// Finds the smallest repeating unit of a woven sample, and the places that break the pattern.
