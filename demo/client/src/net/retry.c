#include <acme/log.h>
#include "../util/backoff.h"
int retry(int delay) { log_line("retrying"); return doubled(delay); }
