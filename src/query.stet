// Which names a query string may have.
