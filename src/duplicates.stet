// Striking out a registration that repeats another.
