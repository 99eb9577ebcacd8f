# Power Interruption League Table

An HTTP service on Postgres that turns smart meters' power-loss records into interruption figures per customer.
