// Keyed tables that inherit entries from several parents, in C3 order.

pub module
