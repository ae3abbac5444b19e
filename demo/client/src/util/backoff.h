static inline int doubled(int delay) { return 2 * delay; }
