# retire
A memory layer that recognizes failing rows and columns from error reports, moves endangered pages
and confines unrecoverable damage to the tasks that own it.
