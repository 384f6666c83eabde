# Checking a rider's bonuses

An HTTP service for a riders' association in Jakarta, which works out what each rider should have
been paid. It keeps its data in Postgres.
