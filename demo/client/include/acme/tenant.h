int tenant_limit(void);
