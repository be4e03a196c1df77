// Finds which of a sheet's columns is which, by the names in its heading.
