# Proxy Vote Reconciliation

An HTTP service on Postgres for vote inspectors. It matches brokers' proxies to their share entitlements.
