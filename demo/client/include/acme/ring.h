#include <stddef.h>
size_t acme_ring_next(size_t at, size_t size);
