# fairshare
A scheduler that shares several kinds of capacity among a tree of weighted tenants, by dominant
resource fairness.
