int rate_in_cents(void) { return 1999; }
