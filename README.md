# Fields with effective dates

An HTTP service for custom staff records in which each value has a period of validity.
