# Follow the Footnotes

A library hunt, as an HTTP service. Teams trace a quotation to its source through invented books
that take days to arrive on loan.
