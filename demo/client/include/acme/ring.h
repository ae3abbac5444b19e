#include <stddef.h>
size_t ring_next(size_t at, size_t size);
