#include <stdio.h>
#define log_line(text) fprintf(stderr, "%s\n", text)
