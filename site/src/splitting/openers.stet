// Finds each opener, which is a phrase between commas after "and" or "but".
