// Sends a line to the Acme audit service.
void log_line(const char *text);
