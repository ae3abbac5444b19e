#include <acme/tenant.h>
#include "../../generated/region.h"
int pool_size(void) { return tenant_limit() / REGION; }
