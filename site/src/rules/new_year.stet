// Settles which New Year a cover such as "Dec/Jan 1951" is for.
