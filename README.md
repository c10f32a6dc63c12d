# Exchanges sent in advance

An HTTP service on Postgres for a retailer that ships replacements before the originals come back.
