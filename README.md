# Schoolwork by Mail Plane

A distance school's HTTP service, on Postgres. It matches returned work to the packs sent out, and decides what goes into each child's next mailbag.
