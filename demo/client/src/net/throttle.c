#include <acme/tenant.h>
int may_send(int sent) { return sent < tenant_limit(); }
