# Voyage Earnings by Month

An HTTP service that spreads shipping revenue and fuel costs over voyages in progress, and carries
late facts into the next open accounting month. See SPEC.md and NOTES.md.
