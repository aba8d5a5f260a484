// What the service does about a clock that may be wrong.
