.name { overflow-wrap: anywhere }

/* The organizer's own row has no menu, and this keeps its badge in line with the others. */
.menu-slot { flex: none; width: 2.25rem }
