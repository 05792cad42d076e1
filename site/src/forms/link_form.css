.row select { flex: 1; width: auto; }
