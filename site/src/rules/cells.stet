// Splits rows into cells.
