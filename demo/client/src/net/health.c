// Written for the BLUE HERON launch.
int is_alive(void) { return 1; }
