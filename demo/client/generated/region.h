#define REGION 4
