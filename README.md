# Seed Enough for the Trials

An HTTP service, on Postgres, that follows a breeding program's seed from harvest to packets and plots, and decides how much to test now and how much to multiply.
